// Reads what some branches hold, without looking into the motifs that they draw.
import ./outlook { Horizon, Outlook }
import ./prospect { Prospect, Zoom }
import ./sketch { Branch, Ends, MotifId }
import ./term { Term }

// What some branches hold directly.
pub data Contents { shapes: Prospect = Prospect {}, calls: List<Call> = [] }

// A branch that draws a motif, and the zooms on the way to it, from the innermost to the outermost.
pub data Call {
  motif: MotifId,
  horizon: Horizon,  // that the branch itself sets, with the most generations that it might pick
  fewest: Size,      // of those generations, if the horizon has any
  zooms: List<Zoom> = [],
}

fn Call.new(motif: MotifId, ends: Ends, outlook: Outlook) -> Call {
  longest = Term { left: ends.count?.high, until: ends.until }
  Call { motif, horizon: outlook.horizon(longest), fewest: ends.count?.low else 0 }
}

pub fn Contents.of(branches: [Branch], outlook: Outlook) -> Contents {
  var all = Contents {}
  for branch in branches {
    var inside = Contents {}
    match branch.content {
      :shape(shape) => inside.shapes = Prospect.of_shape(shape.size())
      :motif(motif) => inside.calls.push(Call(motif, branch.ends, outlook))
      :group(inner) => inside = Contents.of(inner, outlook)
      :choice(choice) => for at, odds in choice.odds {
        if odds.weight > 0.0 {
          inside.add(Contents.of(choice.branches[at..at + 1], outlook), [])
        }
      }
      :repeat(repeat) => if repeat.count.high > 0 {
        zoom = Zoom.of_repeat(repeat)
        zooms: List<Zoom> = if outlook == :reserve and not zoom.warp.is_fixed() {
          []
        } else {
          [zoom]
        }

        inside.add(Contents.of(repeat.branches, outlook), zooms)
      }
    }

    all.add(inside, [Zoom.of_branch(branch)])
  }

  all
}

fn Contents.add(edit self, take inner: Contents, zooms: [Zoom]) {
  @shapes.add(inner.shapes.zoomed(zooms))
  for edit call in inner.calls { call.zooms.extend(zooms) }
  @calls.append(inner.calls)
}
