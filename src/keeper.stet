// Keeps the largest of the things that it's offered, up to a limit.

// A size, rounded so that two which differ only by the error in a turn are equal. A larger size has
// a higher rank, and unlike floats, any two ranks can be compared.
pub type Rank = u32

pub fn rank(size: F64) -> Rank { F32(size.abs()).bits() }

// `number` tells entries apart. Of two with the same rank, the one with the lower number is kept.
pub data Entry<T> { rank: Rank, number: Size, item: T }

// Most drawings fit, so the entries stay in a plain list until the first is lost.
pub type Keeper<T: Copy> {
  pub readonly room: Int,
  pub readonly largest_lost: Entry<T>? = none,
  list: List<Entry<T>> = [],
  heap: Heap<Entry<T>> = Heap(),
  offered: ProofOnly<List<(Rank, Size)>> = proof_only([]),
}
  claim 0 < @room and @kept().size <= @room
  claim is_heap(@heap.items(), is_lost_before)

  // Nothing is lost while there's room, or while something smaller is kept.
  claim if @largest_lost is some(lost) {
    @kept().size == @room and every entry in @kept() { entry.rank >= lost.rank }
  }

  claim every (its_rank, number) in @offered {
    (@largest_lost is some(lost) and its_rank <= lost.rank)
      or any entry in @kept() { entry.rank == its_rank and entry.number == number }
  }

pub fn Keeper.new<T: Copy>(room: Int) -> Keeper<T> {
  proved require room > 0

  Keeper { room }
}

// In no particular order.
pub fn Keeper.kept(self) -> [Entry<T>] {
  if @largest_lost is none { @list } else { @heap.unordered() }
}

pub fn Keeper.into_kept(take self) -> List<Entry<T>> {
  if @largest_lost is none { @list } else { @heap.into_list() }
}

fn is_lost_before<T>(a: Entry<T>, b: Entry<T>) -> Bool {
  a.rank < b.rank or (a.rank == b.rank and a.number > b.number)
}

// Returns the entry that there's no longer room for, which may be this one.
pub fn Keeper.offer(edit self, take entry: Entry<T>) -> Entry<T>? {
  // Nothing is lost without the caller being told.
  claim @kept().size == (old self).kept().size + if result is none { 1 } else { 0 }

  claim @offered == old @offered + [((old entry).rank, (old entry).number)]
  claim every each in @kept() {
    identical(each, old entry) or any earlier in (old self).kept() { identical(each, earlier) }
  }

  @offered = proof_only(@offered + [(entry.rank, entry.number)])
  if @largest_lost is none {
    if @list.size < @room {
      @list.push(entry)
      return none
    }

    @heap = Heap.of(replace(edit @list, []), is_lost_before)
  }

  is_kept = @heap.peek() is some(smallest) and is_lost_before(smallest, entry)
  lost = if is_kept { @heap.replace_first(entry, is_lost_before) } else { entry }
  if @largest_lost is not some(other) or is_lost_before(other, lost) { @largest_lost = lost }
  lost
}

// Whether something that's at least this large has been lost already.
pub fn Keeper.has_lost(self, size: Rank) -> Bool {
  @largest_lost is some(lost) and lost.rank >= size
}
