// An obstacle is an ordinary resuming point in a group, which keeps that from being skipped whole.
//
// Recovery then goes on inside the group, and would search each nested group all over again. So
// this indexes the group's tokens by kind. It only saves time, and the parser checks its answers.

import ./descent { Token }
import ./nesting { Nesting }

// Where the tokens of one kind are. `later` has those after `next`, from the last to the first.
type Occurrences<K: Owned> { kind: K, next: Size, later: List<Size> = [] }

// A kind is set aside when it's seen not to be a resuming point, until it's declared again.
internal type Obstacles<K: Key + Copy + Owned> {
  candidates: Heap<Occurrences<K>> = Heap(),
  set_aside: Map<K, Occurrences<K>> = Map(),
}

internal fn Obstacles.new() -> Obstacles<K> { Obstacles {} }

internal fn in_group<T: Token>(tokens: [T], opening: Size, closing: Size) -> Obstacles<T.Kind> {
  proved require closing < tokens.size

  var by_kind = Map<T.Kind, Occurrences<T.Kind>>()
  for index in reverse opening + 1..=closing {
    kind = tokens[index].kind()
    if edit by_kind.get(kind) is some(occurrences) {
      occurrences.later.push(replace(edit occurrences.next, index))
    } else {
      by_kind[kind] = Occurrences { kind, next: index }
    }
  }

  var obstacles = Obstacles<T.Kind> {}
  for (_, occurrences) in take by_kind.into_list() {
    obstacles.candidates.push(occurrences, is_nearer)
  }

  obstacles
}

// This has to be called whenever kinds become ordinary resuming points.
internal fn Obstacles.declare(edit self, kinds: [K]) {
  for kind in kinds {
    if @set_aside.swap_remove(kind) is some(occurrences) {
      @candidates.push(occurrences, is_nearer)
    }
  }
}

// Returns the first indexed token after `opening` that's an ordinary resuming point. It forgets
// tokens up to there, so `opening` mustn't go back.
internal fn Obstacles.first_after(edit self, opening: Size, nesting: Nesting<K>) -> Size? {
  // Each pass removes a candidate or brings it up to date, which none needs twice.
  for _ in 0..@candidates.size {
    nearest = try @candidates.peek()
    is_declared = nesting.resumes_at(nearest.kind)
    if is_declared and nearest.next > opening { break }

    var occurrences = try @candidates.pop(is_nearer)
    if not is_declared {
      @set_aside.put(occurrences.kind, occurrences)
    } else if occurrences.move_past(opening) {
      @candidates.push(occurrences, is_nearer)
    }
  }

  @candidates.peek()?.next
}

// Returns false if there's no token of this kind after the index.
fn Occurrences.move_past(edit self, index: Size) -> Bool {
  while @next <= index {
    decreases @later.size

    @next = @later.pop() else return false
  }

  true
}

fn is_nearer<K: Owned>(a: Occurrences<K>, b: Occurrences<K>) -> Bool { a.next < b.next }
