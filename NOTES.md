# Notes

## Open questions about the spec
- **Is one drift for the whole picture enough?** Horn-Schunck only measures motion near cloud edges,
  so the velocity at a sun in clear sky is about zero even as a cloud approaches. The forecast
  therefore carries all clouds by one average drift. Two layers that move differently get a
  compromise that fits neither.
- **What is the forecast for a blank sky?** It shows no drift, but the wind may still be bringing
  clouds from outside the picture. Its forecast looks 0s ahead and says why, and promises no sun.

## Rules that must always hold
1. The fast velocities are exactly those of the plain version, bit for bit.
2. A sky that never changes shows no drift, and no change of shade is forecast for it.
3. Every forecast says how far ahead it looks, and predicts nothing beyond that.
4. A forecast stops where it would depend on sky outside the picture.
5. I'm warned of every cloud that the drift carries over the sun within that time, and told when
   it clears.
6. Damaged input is reported, and is never taken for sky.
