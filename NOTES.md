# Notes

## Open questions about the spec
- **What is kept when the shape limit is reached?** The spec doesn't say. Stopping in source order would leave one twig of a tree, so the largest motif copies are expanded first and the finest detail is lost. What is kept is still layered in source order.
- **What stops a sketch that works without drawing?** A huge repeat of nothing, or a motif that keeps branching and hardly ever draws, would run for years inside both limits. So the shape limit comes with an allowance of steps, which is reported like the other two.
- **Is reaching a limit an error?** It's taken as a warning: the drawing and the outline are written, and the exit code is 0.

## Rules that must always hold
1. Editing one named branch never changes the random choices in another.
2. The same sketch, seed and options always give the same drawing.
3. Later shapes are drawn over earlier ones, in source order.
4. Expansion always stops, with no more shapes and no more depth than the limits allow.
5. Nothing that's big enough to see is left out without my being told which motif reached which limit.
6. The outline's numbers are true of the drawing.
7. A failed run never damages my last drawing, and no run overwrites the sketch that it reads.
