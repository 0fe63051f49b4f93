# Reviews

## 2027-01-07, at 2816973
One bug was found, and it's a small one. Nothing panicked, and `--need` was right on every line.

**Tried,** on the built program:
- 1,200 random setups of path, mask, glare, interval, horizon and `--need`, against a separate model
  in exact fractions that was given each line's drift. All 3,582 lines matched, and noise in hidden
  cells changed none.
- Plain, eight-lane and sixteen-lane velocities on 300 random pairs, down to one cell wide. All matched.
- Winds from 0.01 to 500 cells a frame, grain, lone clouds, straight and curved fronts, faint clouds,
  vignetting, a halo and a jump in exposure.
- The edges of `--need`, `--sun` and the path's format, midnight, and the largest frames with a mask,
  glare, an entry for every second and a day's horizon (9 s for two pairs).
- Input that's cut at 300 places, sent twice, linked, or replaced, rewritten or added to while in use.
  A camera and a reader that each stall for two minutes, a full disk, and the program piped into itself.

### Bug: a slanted straight front gets a wind along it, which can lose the warning
README.md says that wind along a lone straight front is taken to be none, and that clouds may move at
under 3 cells a frame. This `front.py` draws such a front, moving straight ahead with no grain, 30
cells short of the middle. Its arguments are its slant in degrees, its edge's width and its speed.

    import math, sys
    degrees, width, speed = map(float, sys.argv[1:])
    c, s = math.cos(math.radians(degrees)), math.sin(math.radians(degrees))
    def level(x, y, t):
        u = min(1, max(0, ((x - 100) * c + (y - 100) * s + 30 - speed * t) / width + 0.5))
        return round(56 + 144 * u * u * (3 - 2 * u))
    for t in (-1, 0):
        cells = bytes(level(x, y, t) for y in range(200) for x in range(200))
        sys.stdout.buffer.write(b"P5 200 200 255 " + cells)

`python3 front.py 20 8 2 | tmp/main forecast --sun 180,40`
- Right: a drift near 1.879,0.684, and shade in about 7m05s, from sky that's in the picture. With an
  edge of 20 cells it does say `shaded in 7m00s` and `drift 1.896,0.690`.
- Got: `clear now; looks 6m41s ahead (edge of picture); drift 1.854,0.997`. That's 0.3 cells a frame
  along the front. This edge is a little steeper than `make-sky`'s steepest, at 27 levels a cell to 23.

`python3 front.py 20 4 2.5 | tmp/main forecast`
- Right: shade in about 2m00s. At a slant of 0 or 45 the same front gets `shaded in 1m49s` or `1m50s`.
- Got: `clear now; looks 0s ahead (clouds too fast to follow)`. At a speed of 2 the drift is
  1.563,2.035, which points 32 degrees off.

Where such a front's shade was listed, its time was about right, and no line promised sun that the
front would take.

### For the owner to decide
README.md or NOTES.md names each of these gaps, but they matter more now that a script switches a load
by the line. The worst is first. "The sky" is `make-sky --seed 2`.

1. **With the sun's disc in view, every line says `start now`, even under cloud.** Paint a white disc
   of radius 12 on the sky's sun, and run `--glare 12 --need 120`. All 59 lines say `start now`,
   against 25 without the disc, and on 20 of them the sun is behind cloud. The disc is carried
   downwind as 2m27s of clear sky. Should a load be started on the word of glare cells?
2. **One changed cell hides a frozen camera.** Send the sky's frame 60 again with its corner cell one
   level off, as an unmasked clock would make it. With `--need 120`, `shaded in 1m00s … start in
   7m24s` becomes `clear now; looks 10m00s ahead; no drift; start now`. A changed glare cell does the
   same. Should a measured drift of zero start a load?
3. **A cloudless sky always says `wait`,** so the pump never runs on the best days. So does any
   `--need` above the horizon, such as 601 with the default, and no message says why. The ticket's
   words give `start now` for both. This is the open question in NOTES.md.
4. **What's fixed or slow in the picture can hide a moving cloud.** A small cloud that's 3m30s from
   the sun, among three larger still ones, gets `clear now; looks 10m00s ahead; drift 0.116,0.000;
   start now` for `--need 300`. An unmasked mast does the like, and so does `--smoothing 255`. The
   owner accepted the single drift before there was a `--need`.
5. **A dropped frame, or a camera that resumes, halves that line's times.** The sky's frames 1 and 3
   give `shaded in 2m56s, clear in 4m35s`, where the truth is about 5m53s and 9m12s. So a `start in`
   can fall in shade. For a dropped frame, README.md only warns of the clock.

One more isn't written down: frames that are added to a FILE during a run are left out, and the run
ends with 0. A live camera has to come through a pipe.
