# Notes

## Open questions about the spec
None.

## Rules that must always hold
1. Editing one named branch never changes the random choices in another. Nor does adding, changing or removing a count, an `until` or an ending change any other choice.
2. The same sketch, seed and options always give the same drawing.
3. Later shapes are drawn over earlier ones, in source order.
4. Expansion always stops, with no more shapes and no more depth than the limits allow.
5. When a limit leaves something out, a warning says which limit. It names the motif with the most copies around the place where that was reached.
6. The outline's numbers are true of the drawing.
7. A run writes only the drawing and, with `--outline`, the outline. A failed run never damages either, and after a run that exits with 0, the saved outline is the printed one, byte for byte.
8. No run overwrites the sketch that it reads, or saves to a name that ends in `.sketch`, in any letter case.
9. No visible shape of a motif that surely grows is left out without a limit warning.
10. A count is exact. Every visible shape that it allows, in its endings too, is drawn or a limit is warned of, and nothing is drawn from a later generation.
11. Where turns, scales and stretches have no ranges, a repeat loses no visible shape without a warning, and its stretches that undo each other don't use up the steps. The same goes for a family of one that contains itself just once, outside any `choose` or `repeat`, and is counted or shrinks to nothing. There's one exception: shapes that are stretched in over 64 ways are judged a little large, so a very long repeat of them, all just under `--min-size`, can run out of steps, with a warning.

## Other rules

### The notation
- A name starts with a letter of any script, and goes on with letters, digits, `_` and `-`. A motif can't be named `page`, or by a word of the notation other than `ending`, `until` and `generations`, but a branch can.
- Two branches in one motif or named branch can't share a name, even in different unnamed braces.
- A number can't be beyond a billion, and branches nest at most 100 deep in the text.
- Three dots in a range are a mistake, since `0...5` could end at 5 or at .5.
- Colors are CSS names or hex codes, and have to be solid. Blends are made in Oklab.
- A line's pen is a twentieth of the longer side of its box unless it's given. A stretched pen stays round, and follows the narrower direction.
- If several endings lead back to their motifs, the first in the text is shown.

### Random choices
- A branch gets new choices when it's moved into or out of a repeat, a motif or a named branch, even if it has a name.
- Adding or removing an unnamed branch, or just its name, changes the choices of later unnamed branches that draw the same thing, and so of all that's in their motif copies.
- An ending makes its own choices, even where its branches have the names of those in the motif's braces.

### Ends and growth
- A unit that's within a billionth of an `until`'s size counts as exactly that size.
- A copy under an `until` is judged too small as if it could end at any later generation. An `until` doesn't keep a motif from surely growing, so a shrinking motif that holds such a one runs to a limit.
- An alternative with a weight of 0, or a repeat of 0 copies, can't lead to a motif that surely grows. It's still written, so an ending can't lead back to its motif through one.
- "Scaled to 0" means a factor of exactly 0 in either direction, so `stretch 0 1` counts. A branch that's always scaled to 0 doesn't lead to a growing motif, and a shape that is can't be drawn.
- Growth of less than a trillionth for each motif on the way is taken for rounding, so `scale 0.1 scale 0.1 scale 100` doesn't grow. The same goes for shrinking to nothing.

### What's too small
- A shape's size is the longer side of its box, times the most that it's stretched in any direction, but no more than the circle around its middle that holds it as it's drawn. Its pen's width is added to that.
- A motif copy is too small when the largest shape that it could draw would be, however that shape were turned in its own units. The stretches on the way to it count by their directions, but what's inside a range, a range of over 65 counts, or a family that README.md's "Stretches" doesn't list may be taken to lie any way. Unless it's under a count, every shape that it reaches without meeting any motif twice counts for that. Where three or more motifs that might grow contain each other, a few rounds of their growth may count too.
- Too thin means under a thousandth of a pixel. Anything that's stretched so flat that its size, in the narrowest direction, is under that is too small, however long it is, unless it could lead to a motif that surely grows. Until then a bar counts by its length, and a motif copy by its longer direction, so a motif with two copies of itself at `stretch 1/2 1` reaches a limit. A copy of a motif or a repeat is only too thin when its longest shape would be, lying across its narrowest direction.
- Coordinates are written to a thousandth of a pixel, and `--min-size` is at least 0.01.

### At the limits
- At the shape limit, sizes are compared to about seven digits, and among shapes of one size, those that were found first are kept. Where sizes come from ranges or stretches, the search for larger ones can use up the steps, and then both limits are reported.
- An ending takes no step itself, though its branches do.
- A long repeat makes way for larger work. In the reserve of steps, one that's under way goes by its next copy even if its step has no range, though then by no less than `--min-size`, and a family that might grow goes by its stretches' directions.
- Even under a count, a growing motif waits its turn by the size that it has reached. If the drawing fills up with larger shapes first, it's cut off with the shape warning, though its later shapes would have been the largest.
- A repeat ends at the first copy that's too large or too far away to draw.
- A limit is reached at the largest shape that was found and left out, at the copy that would have gone deeper, or for the steps and the range, at the branch that was being expanded. The copy that's too deep counts among those around the place, and one that's out of range doesn't. No warning is given twice, and its `!` line in the outline is under the motif that it names, even one that's not drawn.

### The outline's rows
- A repeat ends when none of its remaining copies could be seen. It's "too small" or "with no shapes" only if that's so from the start. The rows inside it count only the copies that were made.
- A repeat of up to 8 copies that holds only motifs, and whose step keeps circles round, is judged with every stretch inside it at its larger factor. So it can be "drawn" with every copy in it "too small", where a repeat of 9 is itself "too small".
- Where a motif has no ending, a copy that ends is "ended" however small, deep or far away it would have been, and reaches no limit.
- A copy whose ending has no shapes, as with `ending { nothing }`, is left out and counted as "with no shapes", and not as "ended".

### Files
- Only an output's name as it's given is checked for `.sketch`, so a link `a.svg` that leads to `b.sketch` is followed, unless that's the sketch being read. The check comes before the sketch is read, so the exit code is 2 even if the sketch has a mistake.
- A run saves the drawing, saves the outline, prints it and gives the warnings, in that order. If the drawing can't be saved, it stops there. If saving or printing the outline fails, the rest is still done, each failure gets a message, and the exit code is 2.
- An `--outline` that names the sketch or the drawing, by any path or link, is a wrong option, and nothing is written or printed. So is one that can't be looked up to compare it with the sketch, as with a loop of links. Where the match only shows once the drawing exists, as with a link to a drawing that isn't there yet, it counts as an outline that can't be saved.
