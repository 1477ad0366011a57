// Settles the prospects of motifs that can draw each other, with no count to end them.
import graph { Graph }
import ./hull { Hull }
import ./outlook { Outlook }
import ./prospect { Prospect, Zoom }
import ./warp { Warp, endless }

// Each list has an item for every member.
pub data Cluster {
  direct: List<Prospect>,  // what it draws without following a link
  links: List<List<Link>>,
  enlarges: List<Bool>,  // whether it surely comes back larger
}

// A call to the member at some position, and what that makes of a shape of size 1.
pub type Link { to: Int, zooms: List<Zoom>, unit: Prospect }

pub fn Link.new(to: Int, zooms: [Zoom]) -> Link {
  Link { to, zooms, unit: Prospect.of_shape(1.0).zoomed(zooms) }
}

// Returns each member's prospect, with all that its links lead to.
pub fn Cluster.settled(self, outlook: Outlook) -> List<Prospect> {
  (can_draw, has_growth) = @find_growth()
  (sizes, hulls) = @measure_alone() else @measure_together(outlook)
  List.filled_by(sizes.size, at => Prospect {
    size: sizes[at],
    hull: hulls[at],
    can_draw: can_draw[at],
    has_growth: has_growth[at],
  })
}

// Returns which members can draw a shape, and which could lead to a motif that surely grows.
fn Cluster.find_growth(self) -> (List<Bool>, List<Bool>) {
  leads = Graph.of(@links, (edges, its_links) => {
    for link in its_links {
      if link.unit.can_draw { edges.add(link.to) }
    }
  })

  can_draw = leads.ancestors(@direct.map(each => each.can_draw))
  grows =
    List.filled_by(@direct.size, at => @direct[at].has_growth or (@enlarges[at] and can_draw[at]))
  (can_draw, leads.ancestors(grows))
}

// A lone motif keeps its stretches' directions if it has no link, or just one that shrinks it away.
// Returns none for any other cluster.
fn Cluster.measure_alone(self) -> (List<F64>, List<Hull>)? {
  own = @direct[0]
  if @links is [[]] { return ([own.size], [own.hull]) }
  [[only]] = @links else return none
  step = try only.step()
  if not step.shrinks_to_nothing() { return none }

  // It's an endless repeat, and may stretch its shapes on the way down.
  hull = step.repeated(own.hull, endless)
  ([max(own.size, hull.radius)], [hull])
}

// The hulls are round. No measure covers members that might grow, and the rough one finds more of
// their shapes, so their hulls are as large as their sizes.
fn Cluster.measure_together(self, outlook: Outlook) -> (List<F64>, List<Hull>) {
  sizes = @spread(each => each.size)
  var radii = @spread(each => each.hull.radius)
  if outlook != :reserve and @might_grow(radii) { radii = sizes }
  (sizes, radii.map(radius => Hull.round(radius)))
}

// Returns none if it's in a repeat, and so stands for several copies.
fn Link.step(self) -> Warp? {
  var step = Warp([])
  for zoom in @zooms {
    if zoom.copies is not none { return none }
    step = zoom.warp.around(step)
  }

  step
}

// Whether any link leads past the radii that were spread along them.
fn Cluster.might_grow(self, radii: [F64]) -> Bool {
  for at, its_links in @links {
    most = radii[at] * (1.0 + 1e-12)
    if its_links.any(link => link.unit.hull.radius * radii[link.to] > most) { return true }
  }

  false
}

// Passes the sizes of the members along the links between them.
//
// A loop of motifs that enlarges would make the size infinite. Leaving out just the paths that meet
// a motif twice takes exponential time, so this follows every path that's no longer than one
// through all of them. That misses no path without a loop.
fn Cluster.spread(self, measure: fn(Prospect) -> F64) -> List<F64> {
  own = @direct.map(measure)
  var sizes = copy own
  for _ in 1..own.size {
    one_deeper = List.filled_by(own.size, at => {
      var size = own[at]
      for link in @links[at] {
        if link.to != at {
          size = size.max_ignoring_nan(measure(link.unit) * sizes[link.to])
        }
      }

      size
    })

    if one_deeper == sizes { break }
    sizes = one_deeper
  }

  sizes
}
