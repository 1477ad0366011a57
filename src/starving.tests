// A branch that only might draw large shapes mustn't take every step from a plain one beside it.
import random { Rng }
import ./expand { expand }
import ./limits { Limits }
import ./parse { parse }
import ./placement { Placement }

test "the sun is drawn beside a tree whose ranges could make a large circle anywhere" {
  sun = `sun move 250 250; motif sun { circle scale 60 color gold }`
  tree = """
    tree move 0 -300 scale 150
    motif tree \{
      line 0,0 0,1
      repeat 2 mirror \{ tree move 0 1 turn 25 scale 0.6 }
      repeat 40 turn 9 scale 0.7..1.3 \{ circle move 0 0.3 scale 0.05 }
    }
    """

  sketch = parse(each("{sun}\n{tree}", "{tree}\n{sun}"))
  marks = expand(sketch, 1, Limits()).marks
  expect marks.count(mark => mark.shape.form is :line(_)) == 4095
  expect marks.count(mark => sketch.motifs[mark.motif].name == "sun") == 1
}
