# Notes

## Open questions about the spec
- **Is one drift for the whole picture enough?** Horn-Schunck only measures motion near cloud edges,
  so the velocity at a sun in clear sky is about zero even as a cloud approaches. The forecast
  therefore carries all clouds by one average drift. Two layers that move differently get a
  compromise that fits neither, or no forecast if they differ widely.
- **What is the forecast for a blank sky?** It shows no drift, but the wind may still be bringing
  clouds from outside the picture. Its forecast looks 0s ahead and says why, and promises no sun.
- **Does shade that lasts under a second need a warning?** Times are whole seconds, and the carried
  sky is read once for each. A thin cloud that comes and goes between two of them isn't listed.

## Rules that must always hold
1. The fast velocities are exactly those of the plain version, bit for bit.
2. A sky that never changes shows no drift, and no change of shade is forecast for it.
3. Every forecast says how far ahead it looks, and predicts nothing beyond that.
4. A forecast stops where it would depend on sky outside the picture.
5. I'm warned of every cloud that the drift carries over the sun within that time, and told when
   it clears.
6. A malformed or unfinished frame is reported, and gets no forecast.

## Other rules
- The sun stays in its cell for the whole run.
- Each forecast uses only the latest two frames, and each pair's rounds start from rest.
- Motion is measured on frames that are blurred over 5 by 5 cells. Shade is read from the frame as it
  came, so a grainy cloud edge that creeps over the sun may be listed as several quick changes.
- A camera's grain is measured in each pair, as a standard deviation in levels. It's taken to differ
  from cell to cell and from frame to frame, and to be about as strong all over the picture.
- The drift comes from cells that are at least 3 inside the border, on a slope of at least one level
  per cell, or of the grain if that's more. There are "no cloud edges to follow" if fewer than 25
  cells count, or if their squared slopes add up to less than 1000 times the grain's square.
- Clouds are "not moving together" if those cells' velocities typically differ from the drift by more
  than one cell per frame.
- It takes at least two frames. A bad frame ends the run, after the lines for the frames before it.
- PGM has no checksum, so damage to the cells themselves can't be noticed.
- If the output's reader goes away, the program ends quietly with 141.
