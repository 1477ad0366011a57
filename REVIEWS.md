# Reviews

## 2027-01-08, at e9968dc
**No bug found.**

### What was tried
- **The drawing.** 6,007 generated sketches without random choices matched a separate model, shape for shape, in place and order. They had families, counts up to 9, `until`s, endings, repeats and sheared ellipses. Each saved outline was the printed one.
- **Text.** Odd numbers, colors, names and options, an empty file, bytes that aren't UTF-8, and 100,000 open braces.
- **Files.** `--out` and `--outline` as the sketch or each other by links and `..`, and as folders, pipes and devices. The sketch on standard input, output redirected to either file, a full or closed standard output, and a save that's cut short.
- **Size.** 300,000 lines, a ring of 20,000 motifs, 1,000 alternatives, 200 motifs with counts of `0..1000`, and a depth of two million. None took over 2 seconds.

### Gaps for the owner to decide
README.md, NOTES.md or the ticket allows each of these, but each could hurt a student. The worst is first.

1. **A small, shrinking tree can use up the steps, and another branch is lost.** A range in a repeat's `scale` is enough.

       sun move 250 250
       motif sun { circle scale 60 color gold }
       tree move 0 -300 scale 150
       motif tree {
         line 0,0 0,1
         repeat 2 mirror { tree move 0 1 turn 25 scale 0.6 }
         repeat 40 turn 9 scale 0.7..1.3 { circle move 0 0.3 scale 0.05 }
       }

   This draws 6,928 shapes, down to half a pixel, but not the 60-pixel sun, and warns that `tree` ran out of steps. `--max-shapes 1000000` adds just the sun, and still warns. Should such a drawing be whole at the default limits?
2. **A motif that draws only in its ending loses whole regions at a limit, or everything.**

       q generations 9 scale 800
       motif q { repeat 4 turn 90 { q move 1/4 1/4 scale 1/2 } } ending { circle }

   The lower half of the page is blank, with the shape warning. With `generations 10`, or `until 1` in place of the count, the whole page is, with the steps warning, though every circle is large enough to see. README.md's "loses its finest detail and not its last branches" leads a student to expect otherwise.
3. **`until` doesn't always cure lost endings.** In README.md's counted tree, `generations 20 until 2` with a leaf of `circle scale 0.2` draws none of the 2,048 leaves. There's no warning, and the outline counts them as too small. README.md doesn't say that the `until` has to suit the ending's size.
4. **A motif that grows inside a repeat vanishes with no warning if it starts small.** With `motif s { circle; repeat 1 { s move 1 0 turn 30 scale 1.05 } }`, the page `s scale 0.4; square scale 10` draws only the square. Without the repeat, the spiral is followed.
5. **A mistyped `--outline` can cost a file.** `a.sketch -o a.svg --outline b.sketch` replaces the other sketch, and exits with 0. With `--outline missing/a.txt` the run exits with 2, but has replaced the drawing, which is the open question in NOTES.md.
6. **Rounding can make a "drawn" shape invisible.** `line 0,0 1,0 stretch 300 0.005` gets `stroke-width="0"`. `repeat 5000 { circle scale 100 opacity 0.0004 }` gets `opacity="0"` on every circle. Neither gives a warning.

## 2027-01-08, at b197dec
**One bug found.**

### The bug
**A small sketch that shrinks gives a blank page, if a repeat's stretches undo each other.** This puts beads around an oval, with two smaller ovals inside it:

    sun
    ring scale 150
    motif sun { circle scale 200 color gold }
    motif bead { circle }
    motif ring {
      repeat 36 stretch 2 1 turn 10 stretch 1/2 1 { bead move 1 0 scale 0.05 }
      repeat 2 mirror { ring move 1/2 0 scale 0.4 }
    }

- **The right answer** is 525 shapes and no warning: the sun, and 524 beads, by a separate calculation. No bead is over 15 pixels, and none below the fourth level of rings can be seen. The program draws just that if the first repeat is written out as 36 lines of `bead stretch 2 1 turn N stretch 1/2 1 move 1 0 scale 0.05`, with N = 0, 10 … 350.
- **Why.** SPEC.md expands "until the details become too small to see". README.md says that a motif that shrinks "ends when its shapes are too small to see". NOTES.md says that a copy is too small "when the largest shape that it could draw would be", and that a branch "only starves those whose shapes are no larger than it *could* draw". The last review's first gap looks alike, but there a range could have made large shapes. Here nothing is random, and nothing in `ring` could come near the sun's 200 pixels.
- **The program draws 0 shapes,** and exits with 0. It makes 61,456 copies of `ring`, down to depth 16, cuts off the sun and all 524 beads, and warns that `ring` reached 3,000,000 steps. The page is still blank with `--max-shapes 1000000`, which the warning points to, and with `--min-size 20`. With `--max-depth 8` it's whole, with a depth warning.
- **Others like it.** Each of these warns about the steps, though it shrinks and has few shapes:
  - The same sketch with one stretch, as `repeat 36 turn 90 stretch 1.5 0.6`.
  - `repeat 1e9 turn 90 stretch 1.1 0.8 { square scale 300 pen 0.01 }`. It makes 1.5 million copies for 102 shapes, though NOTES.md says that a repeat ends when none of the rest could be seen.
  - The oval made with a count, though README.md says that a shrinking motif that holds a counted one ends by itself:

        ring scale 150
        motif ring { beads generations 36; repeat 2 mirror { ring move 1/2 0 scale 0.4 } }
        motif beads { circle move 1 0 scale 0.05; beads stretch 2 1 turn 10 stretch 1/2 1 }

### What else was tried
- **Choices that stay put.** In 2,500 generated sketches with ranges, choices, counts and endings, adding or rewriting a named branch and moving the definitions left every other shape as it was. In 500 more, raising `--min-size` took away just the smaller shapes.
- **Chance.** Weights, ranges and ranged counts came out in proportion over 20,000 to 90,000 copies, and weights over 1,000 seeds. Neighboring copies weren't correlated, and `alike` copies were the same.
- **Colors.** 20,000 blends matched a separate Oklab calculation, to within 1 in 255.
- **Options.** `--out=FILE`, `-oFILE`, `--`, missing and repeated values, extreme seeds and limits, and file names that are 255 bytes long or aren't UTF-8.
- **Interruptions.** 60 runs that were sent a signal partway, and 30 rounds of four at once on the same files, always left a whole drawing.
- **Cost.** A runaway repeat of a choice among 1,000 took 23 seconds, and 100,000 polygons of 500 points took 13. A counted family of 5,000 motifs, and 30,000 warnings, each took under 2.

### Gaps for the owner to decide
A rule in README.md or NOTES.md allows each of the first four, and none covers the last. The worst is first.

1. **Adding a named branch can take shapes from another, by joining two families.**

       tree generations 2 scale 100
       motif tree { bloom: flower; up: tree move 0 1 }
       motif flower { petal: circle }

   This draws two petals. Add `shoot: tree scale 0.001` to `flower`, or even `shoot: repeat 0 { tree }`, and it draws one, with no warning. The rule for families asks for that, and no random choice changes. But README.md also says that adding a named branch "changes nothing outside it", with no exception.
2. **Shapes off the canvas can crowd out all those on it.** `repeat 1000 move 0 20 { repeat 1000 move 20 0 { circle scale 15 } } move -10000 -10000` writes 100,000 circles, and none is on the page. It gives the shape warning.
3. **A motif that shrinks overall, but stretches on the way, loses visible shapes with no warning.** `m scale 100; motif m { circle; m turn 90 stretch 8 0.1 }` at `--min-size 20` draws 16 shapes, and 25 with `generations 100`. The longest that's lost is 67 pixels, though README.md says that nothing over twice `--min-size` is lost "where motifs don't grow".
4. **A line that's stretched by 0 sideways vanishes.** `circle scale 9; line 0,0 1,0 stretch 300 0` draws no line and gives no warning. The outline calls the 300-pixel line "too small".
5. **Runs at once can leave one's drawing beside another's outline,** though all exit with 0. With four seeds and the same `--out` and `--outline`, that happened in 16 of the 30 rounds.
