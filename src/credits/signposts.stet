// Where in a stock each scheme's lots may be, so that a draw can skip the other schemes'.
import ./stock { Label }

// A lot's place in line. The lowest is used first.
pub type Rank = (Size, Size)

// A rank stays listed after its lot is gone, until a draw has passed it.
pub type Signposts { by_scheme: Map<Text, Heap<Rank>> = Map() }
  claim every _, ranks in @by_scheme { is_heap(ranks.items(), is_before) }

fn is_before(a: Rank, b: Rank) -> Bool { a < b }

pub fn Signposts.new() -> Signposts { Signposts {} }

pub spec fn Signposts.lists(self, scheme: Text, rank: Rank) -> Bool {
  @by_scheme.get(scheme) is some(ranks) and ranks.items().has(rank)
}

pub spec fn Signposts.point_to(self, labels: [Label], rank: Rank) -> Bool {
  every label in labels { @lists(label.scheme, rank) }
}

// Lists a rank under the scheme of each label.
pub fn Signposts.add(edit self, labels: [Label], rank: Rank) {
  claim @point_to(labels, rank)
  claim every name: Text, other: Rank { @lists(name, other) or not (old self).lists(name, other) }

  for at, label in labels {
    invariant @point_to(labels[..at], rank)

    @by_scheme.get_or_insert(label.scheme, Heap()).push(rank, is_before)
  }
}

// Forgets a scheme's ranks that come before `start`, and returns the first that's left.
pub fn Signposts.next_from(edit self, scheme: Text, start: Rank) -> Rank? {
  claim every name: Text, rank: Rank {
    @lists(name, rank) or not (old self).lists(name, rank) or name == scheme and rank < start
  }

  claim every rank: Rank {
    not @lists(scheme, rank) or result is some(first) and first <= rank
  }

  edit ranks = @by_scheme.get(scheme) else return none
  while ranks.peek() is some(first) {
    if first >= start { return first }
    ranks.pop(is_before)
  }

  none
}
