// Work that expansion has put aside until its turn comes.
import ./layers { Node }
import ./site { Site }
import ./sketch { MotifId, Repeat }

pub data Job { branch_id: Size, site: Site, work: Work }

pub type Work =
  | motif_copy               // The site is inside it.
  | rest_of(Frozen<Repeat>)  // The site is inside the next copy.

// What stands for it in the tree of what has been made.
pub fn Job.node(self) -> Node {
  motif: MotifId? = match @work {
    :motif_copy => @site.motif
    :rest_of(_) => none
  }

  Node { parent: @site.node, is_shape: false, motif }
}
