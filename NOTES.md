# Notes

## Open questions about the spec
- Should a cut be looked for where the bytes that are left still spell whole frames? PGM can't show
  one, and headers are to be read as they were, so three kinds pass unreported, against rule 6: a cut
  inside a header's comment, which then runs on into the next header; a frame that lacks no more cells
  than there are spaces after it; and cut frames whose bytes add up to a whole one.

## Rules that must always hold
1. With any mask or none, the fast velocities are exactly those of the plain version, bit for bit.
2. A frame that's the same as the one before it in every sky cell shows no drift, and promises
   nothing ahead, whether the sky is still or the camera frozen.
3. Every forecast says how far ahead it looks, and predicts nothing beyond that.
4. A forecast stops where it would depend on sky that's outside the picture or hidden, or on a time
   outside the sun's path. That goes by the measured drift. A blocked second depends on no sky.
5. Within that time, I'm told of every change among clear, shaded and blocked, at the sun's place at
   each whole second. One that comes and goes between two whole seconds needs no warning.
6. A malformed or unfinished frame is reported, however dark or even the picture, and gets no
   forecast. But one that's cut short with more input after it may get a line before the run ends with
   an error.
7. What the frames hold in hidden cells never changes anything that's printed.
8. A path that stays on one sky cell forecasts just what `--sun` does, while it lasts.
9. What glare cells hold never changes a measured drift. They're still sky cells in rules 2 to 5,
   unless the mask hides them.
10. I'm never told to start a load that a listed shade or blocking would interrupt. One that comes
    exactly `--need` seconds after the start counts.
11. Nor am I told to start a load that would end after the last second that the line looks ahead to.
    It may end on that very second. This holds even under a cloudless sky, or with `--need` above
    `--horizon`.
12. Apart from rules 14 and 15, the start that I'm given is the earliest that will do, and I'm only
    told to wait if none will.
13. `--need` changes nothing in a line but its ending.
14. I'm never told `start now` with cloud on the glare's rim. I get the earliest `clear in` that will
    do, or `wait`.
15. I'm given no start on a line that says `no drift`, or whose printed drift's length is under 0.2
    cells a frame.
16. Without grain, a lone straight front at any slant, with an edge 4 or more cells wide, gets at most
    0.1 cells a frame of drift along it.

## Other rules
- Without a path, the sun stays in its cell for the whole run.
- A time has two digits in each part, and `--start` is at most 23:59:59, like an entry. A path isn't
  used again after midnight.
- In a path, a cell's column and row are digits alone. Spaces and tabs may surround the time and the
  cell, a line with nothing else is blank, and lines may end in CR LF.
- The path is read once, after the mask and before any frame. Only its first fault is reported, and
  blank lines count in the line's number. Its cells are held against the first frame when that comes.
- A forecast that reaches the last entry short of the horizon says `end of sun path`, whatever sky
  would have come next.
- A pair that differs only in its glare isn't a repeat, so it's measured as a still sky.
- The mask is read once, before any frame, so its faults are reported first. As with frames, only
  up to 8 spaces may follow its picture.
- Hidden cells are looked for at whole seconds, as shade is. So a thin mast that the drift carries
  past the sun between two of them doesn't stop a forecast.
- When a frozen camera resumes, its first new frame is taken to be one interval after the repeated
  one. So that line's drift may be too fast, or it may have none.
- Each forecast uses only the latest two frames, and each pair's rounds start from rest.
- Motion is measured on frames that are blurred over 5 by 5 cells. Shade is read from the frame as it
  came, so a grainy cloud edge that creeps over the sun may be listed as several quick changes.
- A camera's grain is measured in each pair, as a standard deviation in levels. It's taken to differ
  from cell to cell and from frame to frame, and to be about as strong all over the picture.
- The drift comes from cells that are at least 3 inside the border, on a slope of at least one level
  per cell, or of the grain if that's more. There are "no cloud edges to follow" if fewer than 25
  cells count, or if their squared slopes add up to less than 1000 times the grain's square.
- Edges whose slopes stray from one direction by no more than about 2 degrees, beyond what rounding
  and grain explain, are taken for a straight front. So are parallel bands. Wind along them is taken
  to be none.
- Clouds are "not moving together" if those cells' velocities typically differ from the drift by more
  than one cell per frame.
- It takes at least two frames. A bad frame ends the run, after the lines for the frames before it.
- PGM has no checksum, so damage to the cells themselves can't be noticed.
- If the output's reader goes away, the program ends quietly with 141.
