# Notes

## Open questions
None yet.

## Rules that must always hold
1. **Zooming out never hides a shoal.** A coarse cell's depth is exactly the shallowest of the cells inside it.
2. **A shallow reading stays in the grid until a hydrographer rejects it,** however suspicious it looks.
3. **No tide is guessed.** A sounding without tide coverage remains pending, and is corrected when its water levels arrive, however late and in whatever order.
4. **An empty cell is never given a depth.** Every depth in a grid is that of a real sounding inside its cell.
5. **The correction never errs on the deep side.** It's the measured depth, plus the sensor's depth, less the tide, and rounding only makes it shallower.
6. **No sounding that was acknowledged is lost or altered,** and one that's sent twice counts once.
