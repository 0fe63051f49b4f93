# Notes

## Rules that must always hold
1. With any mask or none, the fast velocities are exactly those of the plain version, bit for bit.
2. A frame that's the same as the one before it in every sky cell shows no drift, and promises
   nothing ahead, whether the sky is still or the camera frozen.
3. Every forecast says how far ahead it looks, and predicts nothing beyond that. It stops where it
   would depend on sky that's outside the picture or hidden, or on a time outside the sun's path. That
   goes by the measured drift. A blocked second depends on no sky.
4. Within that time, I'm told of every change among clear, shaded and blocked, at the sun's place at
   each whole second. One that comes and goes between two whole seconds needs no warning.
5. A path that stays on one sky cell forecasts just what `--sun` does, while it lasts.
6. A malformed or unfinished frame is reported, however dark or even the picture, and gets no
   forecast. But one that's cut short with more input after it may get a line before the run ends with
   an error. And a cut isn't looked for where the bytes that are left still spell whole frames.
   README.md lists the three kinds among its limits.
7. What the frames hold in hidden cells never changes anything that's printed, and what they hold in
   glare cells never changes a measured drift. Glare cells are still sky cells in rules 2 to 4, unless
   the mask hides them. So a pair that differs only in its glare is measured as a still sky.
8. `--need` changes nothing in a line but its ending, which gives me the earliest start that will do,
   and only tells me to wait if none will. A start will do if all of these hold:
   - The sun is clear then, and no listed shade or blocking would interrupt the load. One that comes
     exactly `--need` seconds after the start counts.
   - The load ends by the last second that the line looks ahead to. It may end on that very second.
     This holds even under a cloudless sky, or with `--need` above `--horizon`.
   - The line prints a drift whose length is at least 0.2 cells a frame.
   - If there's cloud on the glare's rim, the start is a listed `clear in`, and so never `start now`.
9. Without grain, a lone straight front at any slant, with an edge 4 or more cells wide, gets at most
   0.1 cells a frame of drift along it.

## Other rules
- The mask is read once, then the path, and then the frames, so their faults are reported in that
  order. A path's cells are held against the first frame when that comes.
- It takes at least two frames. A bad frame ends the run, after the lines for the frames before it.
- PGM has no checksum, so damage to the cells themselves can't be noticed.
- If the output's reader goes away, the program ends quietly with 141.
- A time has two digits in each part, and `--start` is at most 23:59:59, like an entry. A path isn't
  used again after midnight.
- In a path, a cell's column and row are digits alone. Spaces and tabs may surround the time and the
  cell, a line with nothing else is blank, and lines may end in CR LF. Only the first fault is
  reported, and blank lines count in its line's number.
- A forecast that reaches the last entry short of the horizon says `end of sun path`, whatever sky
  would have come next.
- A hidden cell blocks the sun, or stops a forecast, if it has any weight in the four cells that are
  blended for that place. It's looked for at whole seconds, as shade is. So a thin mast that the drift
  carries past the sun between two of them doesn't stop a forecast.
- A cell that's near a hidden one gets just its neighbors' average in each round, and isn't a cloud's
  edge.
- Each forecast uses only the latest two frames, and each pair's rounds start from rest. When a frozen
  camera resumes, its first new frame is taken to be one interval after the repeated one. So that
  line's drift may be too fast, or it may have none.
- Motion is measured on frames that are blurred over 5 by 5 cells. Shade is read from the frame as it
  came, so a grainy cloud edge that creeps over the sun may be listed as several quick changes.
- A camera's grain is measured in each pair, as a standard deviation in levels. It's taken to differ
  from cell to cell and from frame to frame, and to be about as strong all over the picture.
- The drift comes from cells that are at least 3 inside the border, on a slope of at least one level
  per cell, or of the grain if that's more. There are "no cloud edges to follow" if fewer than 25
  cells count, or if their squared slopes add up to less than 1000 times the grain's square.
- Edges whose slopes stray from one direction by no more than about 2 degrees, beyond what rounding
  and grain explain, are taken for a straight front. So are parallel bands.
- Clouds are "not moving together" if the edge cells' velocities typically differ from the drift by
  more than one cell per frame.
