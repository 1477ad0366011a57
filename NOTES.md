# Notes

## Open questions about the spec
- **Is a repeat whose motif copies are all too small "drawn", or "too small"?** In a plain sketch it has always been "too small". The owner's outlines for the rings of ovals have `repeat  15 drawn` and `ring  14 drawn, 16 too small`, where that would give `7 drawn, 8 too small` and `14 drawn`. Both are kept: a repeat of up to 8 copies that holds only motifs, and whose step keeps circles round, is judged with every stretch inside it at its larger factor. The drawing is the same either way. To have one rule, remove `is_short_fork` in src/sizes.stet and the model.
- **Should an output that's a link to another sketch be refused?** Only the name that's given is checked for `.sketch`, so a link such as `a.svg` that leads to `b.sketch` is still followed, unless that's the sketch being read.

## Rules that must always hold
1. Editing one named branch never changes the random choices in another.
2. The same sketch, seed and options always give the same drawing.
3. Later shapes are drawn over earlier ones, in source order.
4. Expansion always stops, with no more shapes and no more depth than the limits allow.
5. When a limit leaves something out, I'm told which limit. The warning names the motif with the most copies around the place where it was reached.
6. The outline's numbers are true of the drawing.
7. A failed run never damages my last drawing, and no run overwrites the sketch that it reads.
8. No visible shape of a motif that surely grows is left out without a limit warning.
9. A count is exact. Every visible shape that it allows, in its endings too, is drawn or a limit is warned of, and nothing is drawn from a later generation.
10. Adding, changing or removing a count, an `until` or an ending never changes the other random choices.
11. The rules for counts, `until`s and endings change nothing in the SVG, outline and warnings of a sketch that has none, and little in its speed, even if it has a motif named `ending`, `until` or `generations`.
12. After a run that exits with 0, the saved outline is the printed one, byte for byte.
13. Without `--outline`, a run writes only the drawing, and nothing that it does depends on that option.
14. No run saves to a name that ends in `.sketch`, in any letter case.
15. Where turns, scales and stretches have no ranges, a repeat loses no visible shape without a warning, and its stretches that undo each other don't use up the steps. The same goes for a family of one that contains itself just once, outside any `choose` or `repeat`, and is counted or shrinks to nothing.
16. Within the limits, judging sizes more closely never takes a shape from a drawing, changes one or reorders them.

## Other rules
- Reaching a limit is a warning: the drawing and the outline are written, and the exit code is 0.
- The largest shapes are kept at the shape limit. Sizes are compared to about seven digits, and among shapes of one size, those that were found first are kept. Where sizes come from ranges or stretches, the search for larger ones can use up the steps, and then both limits are reported. All branches share the limit, so in a drawing that reaches it, an edit to one can change how much of another is drawn, though never its choices.
- The allowance of steps holds even where it leaves a blank page with a warning. A long repeat makes way for larger work. In the last half of the steps, one that's under way goes by its next copy even if its step has no range, though then by no less than `--min-size`, and a family that might grow goes by its stretches' directions.
- A growing motif waits its turn at the shape limit, by the size that it has reached, even under a count. If the drawing fills up with larger shapes first, it's cut off with the shape warning, though its later shapes would have been the largest.
- "Scaled to 0" means a factor of exactly 0 in either direction, so `stretch 0 1` counts. A branch that's always scaled to 0 doesn't lead to a growing motif, and a shape that is can't be drawn.
- Growth of less than a trillionth for each motif on the way is taken for rounding, so `scale 0.1 scale 0.1 scale 100` doesn't grow. The same goes for shrinking to nothing.
- An alternative with a weight of 0, or a repeat of 0 copies, can't lead to a motif that surely grows. It's still written, so it counts for families, and for an ending that leads back to its motif.
- Where a motif has no ending, a copy that ends is "ended" however small, deep or far away it would have been, and reaches no limit.
- A copy whose ending has no shapes, as with `ending { nothing }`, is left out and counted as "with no shapes", and not as "ended".
- A repeat that holds only copies that end with no ending is "with no shapes" too, and the rows inside it count nothing.
- An ending makes its own random choices, even where its branches have the names of those in the motif's braces. It takes no step itself, though its branches do.
- A unit that's within a billionth of an `until`'s size counts as exactly that size.
- A copy under an `until` is judged too small as if it could end at any later generation. An `until` doesn't keep a motif from surely growing, so a shrinking motif that holds such a one runs to a limit.
- If several endings lead back to their motifs, the first in the text is shown.
- A shape's size is the longer side of its box, times the most that it's stretched in any direction, but no more than the circle around its middle that holds it as it's drawn. Its pen's width is added to that. A motif copy is too small when the largest shape that it could draw would be, however that shape were turned in its own units. The stretches on the way to it count by their directions, but what's inside a range, a range of over 65 counts, or a family that README.md's "Stretches" doesn't list may be taken to lie any way. Unless it's under a count, every shape that it reaches without meeting any motif twice counts for that. Where three or more motifs that might grow contain each other, a few rounds of their growth may count too.
- Too thin means under a thousandth of a pixel. Anything that's stretched so flat that its size, in the narrowest direction, is under that is too small, however long it is, unless it could lead to a motif that surely grows. Until then a bar counts by its length, and a motif copy by its longer direction, so a motif with two copies of itself at `stretch 1/2 1` reaches a limit. A copy of a motif or a repeat is only too thin when its longest shape would be, lying across its narrowest direction.
- Shapes that are off the canvas or fully transparent are still written, and count toward the shape limit.
- A line's pen is a twentieth of the longer side of its box unless it's given. A stretched pen stays round, and follows the narrower direction.
- Colors are CSS names or hex codes, and have to be solid. Blends are made in Oklab.
- A name starts with a letter of any script, and goes on with letters, digits, `_` and `-`. A motif can't be named `page`, or by a word of the notation other than `ending`, `until` and `generations`, but a branch can.
- Two branches in one motif or named branch can't share a name, even in different unnamed braces. Moving a name into or out of a repeat, a motif or another named branch gives it new choices.
- Putting a named branch's contents in a repeat gives them new choices.
- Adding or removing an unnamed branch, or just its name, changes the choices of later unnamed branches that draw the same thing, and so of all that's in their motif copies.
- A repeat ends when none of its remaining copies could be seen. The outline calls it "drawn until too small", or "too small" or "with no shapes" if that's so from the start. The rows inside it count only the copies that were made.
- In the outline, a repeat that a limit kept from finishing is "cut short", and anything else that it left out is "cut off". "Not reached" means that nothing around the branch led to it.
- The page is at depth 0, and only a motif adds to the depth.
- A limit is reached at the largest shape that was found and left out, at the copy that would have gone deeper, or for the steps and the range, at the branch that was being expanded. The copy that's too deep counts among those around the place, and one that's out of range doesn't. No warning is given twice, and its `!` line in the outline is under the motif that it names, even one that's not drawn.
- Three dots in a range are a mistake, since `0...5` could end at 5 or at .5.
- A number can't be beyond a billion, and branches nest at most 100 deep in the text. A branch that's moved or enlarged past 10^15 pixels is left out with a warning, and a repeat ends at the first copy that is.
- Coordinates are written to a thousandth of a pixel, and `--min-size` is at least 0.01.
- The drawing is saved before the outline is printed, so it's there, and its warnings are given, even if printing fails.
- The outline is saved after the drawing, and before it's printed. If the drawing can't be saved, the outline's file is left as it was. If both saving and printing the outline fail, each gets a message.
- An output's name that ends in `.sketch` is refused before the sketch is read, so the exit code is 2 even if the sketch has a mistake.
- A run whose outline can't be saved still replaces the drawing, prints the outline and gives the warnings, and exits with 2. So the new drawing can lie beside an old outline.
- An `--outline` that names the sketch or the drawing, by any path or link, is a wrong option, and nothing is written. Where that only shows once the drawing exists, as with a link to a drawing that isn't there yet, it counts as an outline that can't be saved.
- If the outline's path can't be looked up to compare it with the sketch, as with a loop of links, the run names it and exits with 2 before anything is written or printed.
