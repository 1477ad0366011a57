// Reads what some branches hold, without looking into the motifs that they draw.
import ./prospect { Prospect, Zoom }
import ./sizes { Outlook, any_size }
import ./sketch { Branch, Ends, MotifId }

// What some branches hold directly.
pub data Contents { shapes: Prospect = Prospect {}, calls: List<Call> = [] }

// A branch that draws a motif, and the zooms on the way to it, from the innermost to the outermost.
pub data Call { motif: MotifId, ends: Ends, zooms: List<Zoom> = [] }

pub fn Contents.of(branches: [Branch], outlook: Outlook) -> Contents {
  var all = Contents {}
  for branch in branches {
    var inside = Contents {}
    match branch.content {
      :shape(shape) => inside.shapes = Prospect.of_shape(shape.size())
      :motif(motif) => {
        is_heeded = outlook.heeds_counts or branch.ends.count is none
        inside.calls.push(Call {
          motif,
          ends: if is_heeded { branch.ends } else { Ends { until: any_size } },
        })
      }
      :group(inner) => inside = Contents.of(inner, outlook)
      :choice(choice) => for at, odds in choice.odds {
        if odds.weight > 0.0 {
          inside.add(Contents.of(choice.branches[at..at + 1], outlook), [])
        }
      }
      :repeat(repeat) => if repeat.count.high > 0 {
        zoom = Zoom.of_repeat(repeat)
        zooms: List<Zoom> = if outlook.is_hopeful or zoom.warp.is_fixed() { [zoom] } else { [] }
        inside.add(Contents.of(repeat.branches, outlook), zooms)
      }
    }

    all.add(inside, [Zoom.of_branch(branch)])
  }

  all
}

fn Contents.add(edit self, take inner: Contents, zooms: [Zoom]) {
  @shapes.add(inner.shapes.zoomed(zooms))
  for edit call in inner.calls { call.zooms.extend(zooms) }
  @calls.append(inner.calls)
}
