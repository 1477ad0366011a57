# Reviews

## 2027-01-08, at e9968dc
**No bug found.**

### What was tried
- **The drawing.** 6,007 generated sketches without random choices matched a separate model, shape for shape, in place and order. They had families, counts up to 9, `until`s, endings, repeats and sheared ellipses. Each saved outline was the printed one.
- **Text.** Odd numbers, colors, names and options, an empty file, bytes that aren't UTF-8, and 100,000 open braces.
- **Files.** `--out` and `--outline` as the sketch or each other by links and `..`, and as folders, pipes and devices. The sketch on standard input, output redirected to either file, a full or closed standard output, and a save that's cut short.
- **Size.** 300,000 lines, a ring of 20,000 motifs, 1,000 alternatives, 200 motifs with counts of `0..1000`, and a depth of two million. None took over 2 seconds.

### Gaps for the owner to decide
README.md, NOTES.md or the ticket allows each of these, but each could hurt a student. The worst is first.

1. **A small, shrinking tree can use up the steps, and another branch is lost.** A range in a repeat's `scale` is enough.

       sun move 250 250
       motif sun { circle scale 60 color gold }
       tree move 0 -300 scale 150
       motif tree {
         line 0,0 0,1
         repeat 2 mirror { tree move 0 1 turn 25 scale 0.6 }
         repeat 40 turn 9 scale 0.7..1.3 { circle move 0 0.3 scale 0.05 }
       }

   This draws 6,928 shapes, down to half a pixel, but not the 60-pixel sun, and warns that `tree` ran out of steps. `--max-shapes 1000000` adds just the sun, and still warns. Should such a drawing be whole at the default limits?
2. **A motif that draws only in its ending loses whole regions at a limit, or everything.**

       q generations 9 scale 800
       motif q { repeat 4 turn 90 { q move 1/4 1/4 scale 1/2 } } ending { circle }

   The lower half of the page is blank, with the shape warning. With `generations 10`, or `until 1` in place of the count, the whole page is, with the steps warning, though every circle is large enough to see. README.md's "loses its finest detail and not its last branches" leads a student to expect otherwise.
3. **`until` doesn't always cure lost endings.** In README.md's counted tree, `generations 20 until 2` with a leaf of `circle scale 0.2` draws none of the 2,048 leaves. There's no warning, and the outline counts them as too small. README.md doesn't say that the `until` has to suit the ending's size.
4. **A motif that grows inside a repeat vanishes with no warning if it starts small.** With `motif s { circle; repeat 1 { s move 1 0 turn 30 scale 1.05 } }`, the page `s scale 0.4; square scale 10` draws only the square. Without the repeat, the spiral is followed.
5. **A mistyped `--outline` can cost a file.** `a.sketch -o a.svg --outline b.sketch` replaces the other sketch, and exits with 0. With `--outline missing/a.txt` the run exits with 2, but has replaced the drawing, which is the open question in NOTES.md.
6. **Rounding can make a "drawn" shape invisible.** `line 0,0 1,0 stretch 300 0.005` gets `stroke-width="0"`. `repeat 5000 { circle scale 100 opacity 0.0004 }` gets `opacity="0"` on every circle. Neither gives a warning.
