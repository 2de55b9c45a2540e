// A stack of resuming points, in which a kind can be looked up however many kinds there are.

// `position` is that of the token that was next when the kind was declared. `previous` is the
// latest position of that kind before then.
internal data Point<K: Owned> { kind: K, position: Size, previous: Latest }

// This is -1 for a kind that isn't on the stack.
type Latest = Int where it >= -1

internal type Points<K: Key + Copy + Owned> {
  pub readonly stack: List<Point<K>> = [],
  latest: Map<K, Latest> = Map(),
}
  claim every kind: K { (@latest.get(kind) else -1) == latest_in(@stack, kind) }
  claim every i, point in @stack { point.previous == latest_in(@stack[..i], point.kind) }

internal fn Points.new() -> Points<K> { Points {} }

internal fn Points.has(self, kind: K) -> Bool {
  claim result == @stack.any(point => point.kind == kind)

  (@latest.get(kind) else -1) != -1
}

// Whether this kind was declared after the token at `index` had been passed. An index of -1 is
// before every token.
internal fn Points.has_after(self, kind: K, index: Int) -> Bool {
  proved require index >= -1
  claim result == @stack.any(point => point.kind == kind and index < point.position)

  index < (@latest.get(kind) else -1)
}

internal fn Points.push(edit self, kinds: [K], position: Size) {
  claim (old @stack).is_prefix_of(@stack) and @stack.size == old @stack.size + kinds.size
  claim every i, kind in kinds {
    @stack[old @stack.size + i].kind == kind and @stack[old @stack.size + i].position == position
  }

  for kind in kinds {
    edit latest = @latest.get_or_insert(kind, -1)
    @stack.push(Point { kind, position, previous: latest })
    latest = max(latest, position)
  }
}

internal fn Points.truncate(edit self, size: Size) {
  claim @stack == (old @stack)[..min(size, old @stack.size)]

  while @stack.size > size and @stack.pop() is some(point) {
    decreases @stack.size

    @latest[point.kind] = point.previous
  }
}

spec fn latest_in<K: Equal + Owned>(stack: [Point<K>], kind: K) -> Int {
  claim every point in stack { point.kind != kind or point.position <= result }
  claim result == -1 or any point in stack { point.kind == kind and point.position == result }

  last = stack.last() else return -1
  before = latest_in(stack[..stack.size - 1], kind)
  if last.kind == kind { max(before, last.position) } else { before }
}
