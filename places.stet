// How a checkpoint finds its place among the builder's pending elements.
//
// It can't keep an index among them, which changes when earlier ones are made into a node. Nor is a
// token's position enough, since missing tokens and empty nodes take up none. So it keeps a Place:
// how many leaves and empty nodes had been added by then, which making a node of them doesn't
// change. A leaf is a token, a missing token or an error node.
//
// Here a checkpoint is taken at the ^. The two elements before it are then made into a node, and an
// empty node and a token are added. Below each is the place where it starts, as leaves,empty_nodes.
//
//     a    <missing b>  ^         and later:    (left a <missing b>)  ^  (empty)  c
//     0,0  1,0                                  0,0                      2,0      2,1
//
// The checkpoint's index goes from 2 to 1, but its place is 2,0 throughout. So it's found just
// before the first element that doesn't start earlier than that.

internal data Place { leaves: Int, empty_nodes: Size }

fn Place.is_before(self, other: Place) -> Bool {
  (@leaves, @empty_nodes) < (other.leaves, other.empty_nodes)
}

internal type Places {
  // Where each pending element starts. Each is before the next.
  pub readonly starts: List<Place> = [],
  empty_nodes: Size = 0,

  // How many leaves had been added, and how many elements were pending, once the last node was
  // made.
  leaves_at_last_node: Size = 0,
  pending_at_last_node: Size = 0,
}

internal fn Places.new() -> Places { Places {} }

// The place after all that has been added. Each element since the last node is one more leaf. Those
// have no counter, since recovery adds them, and couldn't then be proved never to overflow it.
internal fn Places.end(self) -> Place {
  new_leaves = @starts.size - @pending_at_last_node
  Place { leaves: @leaves_at_last_node + new_leaves, empty_nodes: @empty_nodes }
}

internal fn Places.add_leaf(edit self) { @starts.push(@end()) }

// The elements from `first_child` on become one node, which starts where the first of them did.
internal fn Places.add_node(edit self, first_child: Size) {
  proved require first_child <= @starts.size

  end = @end()
  if first_child == @starts.size {
    @starts.push(end)
    @empty_nodes += 1
  } else {
    @starts.truncate(first_child + 1)
  }

  @leaves_at_last_node = end.leaves
  @pending_at_last_node = @starts.size
}

// Returns the index of the first element that comes after this place, among those from `from` on.
internal fn Places.first_after(self, place: Place, from: Size) -> Size {
  require from <= @starts.size
  claim from <= result <= @starts.size

  next = from + @starts[from..].partition_point(start => start.is_before(place))

  // Whether a node is empty depends on the input, so an empty one mustn't trap a place in the node
  // around it. In `(outer (empty) ^ a)`, no leaf of `outer` is before the place and one is after
  // it, so the place counts as the start of `outer`.
  has_no_leaf_before = next > from and @starts[next - 1].leaves == place.leaves
  has_leaf_after = place.leaves < (@starts.get(next) else @end()).leaves
  if has_no_leaf_before and has_leaf_after { next - 1 } else { next }
}
