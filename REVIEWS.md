# Reviews

## 2027-01-07, at 2816973
One bug was found, and it's a small one. Nothing panicked, and `--need` was right on every line.

**Tried,** on the built program:
- 1,200 random setups of path, mask, glare, interval, horizon and `--need`, against a separate model
  in exact fractions that was given each line's drift. All 3,582 lines matched, and noise in hidden
  cells changed none.
- Plain, eight-lane and sixteen-lane velocities on 300 random pairs, down to one cell wide. All matched.
- Winds from 0.01 to 500 cells a frame, grain, lone clouds, straight and curved fronts, faint clouds,
  vignetting, a halo and a jump in exposure.
- The edges of `--need`, `--sun` and the path's format, midnight, and the largest frames with a mask,
  glare, an entry for every second and a day's horizon (9 s for two pairs).
- Input that's cut at 300 places, sent twice, linked, or replaced, rewritten or added to while in use.
  A camera and a reader that each stall for two minutes, a full disk, and the program piped into itself.

### Bug: a slanted straight front gets a wind along it, which can lose the warning
README.md says that wind along a lone straight front is taken to be none, and that clouds may move at
under 3 cells a frame. This `front.py` draws such a front, moving straight ahead with no grain, 30
cells short of the middle. Its arguments are its slant in degrees, its edge's width and its speed.

    import math, sys
    degrees, width, speed = map(float, sys.argv[1:])
    c, s = math.cos(math.radians(degrees)), math.sin(math.radians(degrees))
    def level(x, y, t):
        u = min(1, max(0, ((x - 100) * c + (y - 100) * s + 30 - speed * t) / width + 0.5))
        return round(56 + 144 * u * u * (3 - 2 * u))
    for t in (-1, 0):
        cells = bytes(level(x, y, t) for y in range(200) for x in range(200))
        sys.stdout.buffer.write(b"P5 200 200 255 " + cells)

`python3 front.py 20 8 2 | tmp/main forecast --sun 180,40`
- Right: a drift near 1.879,0.684, and shade in about 7m05s, from sky that's in the picture. With an
  edge of 20 cells it does say `shaded in 7m00s` and `drift 1.896,0.690`.
- Got: `clear now; looks 6m41s ahead (edge of picture); drift 1.854,0.997`. That's 0.3 cells a frame
  along the front. This edge is a little steeper than `make-sky`'s steepest, at 27 levels a cell to 23.

`python3 front.py 20 4 2.5 | tmp/main forecast`
- Right: shade in about 2m00s. At a slant of 0 or 45 the same front gets `shaded in 1m49s` or `1m50s`.
- Got: `clear now; looks 0s ahead (clouds too fast to follow)`. At a speed of 2 the drift is
  1.563,2.035, which points 32 degrees off.

Where such a front's shade was listed, its time was about right, and no line promised sun that the
front would take.

### For the owner to decide
README.md or NOTES.md names each of these gaps, but they matter more now that a script switches a load
by the line. The worst is first. "The sky" is `make-sky --seed 2`.

1. **With the sun's disc in view, every line says `start now`, even under cloud.** Paint a white disc
   of radius 12 on the sky's sun, and run `--glare 12 --need 120`. All 59 lines say `start now`,
   against 25 without the disc, and on 20 of them the sun is behind cloud. The disc is carried
   downwind as 2m27s of clear sky. Should a load be started on the word of glare cells?
2. **One changed cell hides a frozen camera.** Send the sky's frame 60 again with its corner cell one
   level off, as an unmasked clock would make it. With `--need 120`, `shaded in 1m00s … start in
   7m24s` becomes `clear now; looks 10m00s ahead; no drift; start now`. A changed glare cell does the
   same. Should a measured drift of zero start a load?
3. **A cloudless sky always says `wait`,** so the pump never runs on the best days. So does any
   `--need` above the horizon, such as 601 with the default, and no message says why. The ticket's
   words give `start now` for both. This is the open question in NOTES.md.
4. **What's fixed or slow in the picture can hide a moving cloud.** A small cloud that's 3m30s from
   the sun, among three larger still ones, gets `clear now; looks 10m00s ahead; drift 0.116,0.000;
   start now` for `--need 300`. An unmasked mast does the like, and so does `--smoothing 255`. The
   owner accepted the single drift before there was a `--need`.
5. **A dropped frame, or a camera that resumes, halves that line's times.** The sky's frames 1 and 3
   give `shaded in 2m56s, clear in 4m35s`, where the truth is about 5m53s and 9m12s. So a `start in`
   can fall in shade. For a dropped frame, README.md only warns of the clock.

One more isn't written down: frames that are added to a FILE during a run are left out, and the run
ends with 0. A live camera has to come through a pipe.

## 2027-01-07, at 071f651
A second look at the same code, where the review above didn't go. Two small bugs were found, and
neither promises sun. Nothing panicked or hung. "The sky" is again `make-sky --seed 2`.

**Tried,** on the built program:
- `--need`'s advice against what the sky really does at each second, at six winds, and with grain.
- Clouds from a tenth to sixteen times the usual size, sharp, faint or growing ones, pictures from 10
  to 1,600 cells on a side, coarse and banded grain, and ranges of `--smoothing` and `--rounds`.
- 600 pairs of unrelated, black or flat frames. None got a drift.
- Cells that look like the spaces between frames, and cut frames with more input after them.
- Sockets, FIFOs, non-blocking and closed streams, signals, one core and eight runs at once. A day of
  frames at one a second, with a path, glare and `--need`, stayed under 5 MB. An idle run used no CPU.
- Repeated, empty and oddly spelled options, odd file names, and a mask or a path from a pipe.

### Bug: with a dark roof in view, a frame that's cut short is never reported
Rule 6 and README.md say that such a run ends with an error. This `cut.py` gives the sky a roof of
level 10 over its bottom 20 rows, and cuts frame 30 off after 1,024 bytes, as a camera that restarts
might.

    import sys
    sky = sys.stdin.buffer.read()
    for n in range(60):
        frame = sky[40015 * n :][:36015] + bytes([10]) * 4000
        sys.stdout.buffer.write(frame[:1024] if n == 29 else frame)

`tmp/main make-sky --seed 2 | python3 cut.py | tmp/main forecast`, with the roof masked or not
- Right: a message and exit 1, as with a roof of level 11.
- Got: no message, exit 0, and 58 lines. With the mask, frame 30 says `shaded now` though the sun is
  clear, and frames 30 and 31 say `clouds too fast to follow`. Every later frame's number is one too
  low. So with a path the clock stays an interval behind, and the last frame is at 07:09:40 in place of
  07:09:50. `velocities` misses the cut too.

It happens with a roof of level 9, 10, 12, 13 or 32, for each cut that I tried in the frame's first
4,000 bytes. It takes a very even roof, so a real camera would seldom do it.

### Bug: smooth clouds at under 3 cells a frame are called too fast
README.md allows that speed. The review above saw this on a slanted front, but it needs no front.

`tmp/main make-sky --seed 2 --wind 2.93,0 | tmp/main forecast`
- Right: a drift near 2.93,0.000 and the shade, as `--wind 2.9,0` gets `shaded in 1m48s`.
- Got: `looks 0s ahead (clouds too fast to follow)` on all 59 lines. With clouds of half the size, 11
  skies of 12 get that at 2.8.

### For the owner to decide
These add to the five above. The worst is first.

1. **A cloud that grows toward the sun gets `start now`.** Take a round cloud of radius 30, with an
   edge 16 cells wide, centered 40 cells from the sun. If it swells by 0.6 cells a frame, shade comes in
   2m47s. `--need 300` gives `clear now; looks 10m00s ahead; no drift; start now`, and so it does at 0.9.
   NOTES.md only calls clouds "not moving together" above one cell a frame. Should that be tighter?
2. **Grain that's shared by neighboring cells passes for cloud,** as NOTES.md's rule on grain implies.
   A camera that compresses or enlarges its pictures would have it. A lone cloud whose shade is 4m34s
   off gets `wait` for `--need 300` with fine grain of up to 4 levels. The same grain in blocks of 4 by 4
   gives `shaded in 5m30s … start now`. Grain of up to 8 levels in whole rows turns the drift from
   1,0 to 1.002,0.398, and loses the warning. README.md gives no such limit.
3. **More frames a minute make the advice worse.** Run the sky with `--grain 4` and `--need 120`. At one
   frame in 10 s, no advised load meets more than 6 s of shade. Give the same clouds a frame every
   second (`--wind=.08,-.03 --frames 591`, and `--interval 1`), and frame 472's `start in 7m52s` meets
   92 s of it. Should README.md say how far clouds have to move between frames?
4. **`--smoothing` loses warnings well below README.md's "about 50" if clouds are faint.** Take the
   sky's first two frames at a third of the contrast around 128. The default gives `shaded in 6m03s`,
   20 gives `7m26s`, 30 gives `9m35s`, and 49 lists no shade. With `--need 400`, the last three all say
   `start now`.
5. **`start in` has no margin, and tends to be early,** since the drift is 1 to 3% too fast on clean
   skies, and 10% or more with very small or sharp clouds. On eight skies at `--wind 1.5,0.5`,
   232 of 277 such loads met shade, for up to 6 s. None of the 140 that got `start now` did. Should
   README.md tell a script to switch on only at `start now`?
