// Turns a sketch into the marks that it stands for.
import ./placement { Placement }
import ./sketch { Shape, Sketch }

// One shape on the page.
pub data Mark { shape: Frozen<Shape>, placement: Placement }

pub data Drawing { marks: List<Mark> }  // The marks are in order from the bottom to the top.

pub fn expand(sketch: Sketch) -> Drawing {
  marks = sketch.page.map(branch => {
    :shape(shape) = branch.content
    Mark { shape, placement: Placement {}.adjusted(branch.adjustments) }
  })

  Drawing { marks }
}
