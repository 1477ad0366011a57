// Short ways for a test to ask about the drawing that a sketch's text gives.
import ./expand { expand }
import ./limits { Limit, Limits }
import ./outline { outline }
import ./parse { parse }

// How far across each mark is, from the bottom mark to the top one.
pub fn xs(text: Str, limits: Limits = Limits(), seed: Int = 1) -> List<F64> {
  expand(parse(text), seed, limits).marks.map(mark => mark.placement.frame.origin.x.round_to(6))
}

pub fn limits_reached(text: Str, limits: Limits = Limits()) -> List<(Limit, Text)> {
  sketch = parse(text)
  expand(sketch, 1, limits).reached.map(each => (each.limit, sketch.motifs[each.motif].name))
}

pub fn outline_of(text: Str, limits: Limits = Limits()) -> Text {
  sketch = parse(text)
  outline(sketch, 1, limits, expand(sketch, 1, limits))
}
