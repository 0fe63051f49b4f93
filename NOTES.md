# Notes

## Open questions about the spec
- **Will the pictures show anything but sky?** A mast, a roof or a lens's dark rim counts as a cloud
  that stands still. It slows the drift with no warning, so shade can come unannounced. In a blank
  sky, the sun's disc or a dead cell gives "no drift" for the whole horizon. For now the pictures
  have to be cropped. The alternative is a mask of cells to ignore.
- **Is one drift for the whole picture enough?** Horn-Schunck only measures motion near cloud edges,
  so the velocity at a sun in clear sky is about zero even as a cloud approaches. The forecast
  therefore carries all clouds by one average drift. Two layers that move differently get a
  compromise that fits neither, or no forecast if they differ widely.
- **Is a still sky with grain a sky that never changes?** Only identical frames give "no drift".
  Grain shows as a slight one, such as 0.003, and a sun on a cloud's very edge may get a false
  alarm. Rounding slight drifts to none would lose the warnings of clouds that really creep.
- **How far should a lone straight front be trusted?** Wind along its edge can't be seen, and is
  taken to be none. So a forecast can look further ahead than the true wind allows, as if the front
  went on straight outside the picture. The alternative is no warning of such a front.
- **What is the forecast for a blank sky?** It shows no drift, but the wind may still be bringing
  clouds from outside the picture. Its forecast looks 0s ahead and says why, and promises no sun.
- **Does shade that lasts under a second need a warning?** Times are whole seconds, and the carried
  sky is read once for each. A thin cloud that comes and goes between two of them isn't listed.
- **Can a camera give up partway through a frame, and then go on?** The next frame's bytes would be
  read as the missing cells, so that frame gets a line, which may be wrong. The run then ends with an
  error for the frame after it. Noticing that sooner would hold each line until the next frame came.

## Rules that must always hold
1. The fast velocities are exactly those of the plain version, bit for bit.
2. A repeated frame shows no drift, and promises nothing ahead, whether the sky is still or the
   camera frozen.
3. Every forecast says how far ahead it looks, and predicts nothing beyond that.
4. A forecast stops where it would depend on sky outside the picture.
5. I'm warned of every cloud that the drift carries over the sun within that time, and told when
   it clears.
6. A malformed or unfinished frame is reported, and gets no forecast.

## Other rules
- The sun stays in its cell for the whole run.
- Each forecast uses only the latest two frames, and each pair's rounds start from rest.
- Motion is measured on frames that are blurred over 5 by 5 cells. Shade is read from the frame as it
  came, so a grainy cloud edge that creeps over the sun may be listed as several quick changes.
- A camera's grain is measured in each pair, as a standard deviation in levels. It's taken to differ
  from cell to cell and from frame to frame, and to be about as strong all over the picture.
- The drift comes from cells that are at least 3 inside the border, on a slope of at least one level
  per cell, or of the grain if that's more. There are "no cloud edges to follow" if fewer than 25
  cells count, or if their squared slopes add up to less than 1000 times the grain's square.
- Clouds are "not moving together" if those cells' velocities typically differ from the drift by more
  than one cell per frame.
- It takes at least two frames. A bad frame ends the run, after the lines for the frames before it.
- PGM has no checksum, so damage to the cells themselves can't be noticed.
- If the output's reader goes away, the program ends quietly with 141.
