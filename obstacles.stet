// An obstacle is an ordinary resuming point in a group, which keeps that from being skipped whole.
//
// Recovery then goes on inside the group, and would search each nested group all over again. So the
// last group that held an obstacle has its tokens cached by kind. No token is searched more than
// twice: a group with no obstacle is skipped, and the cache finds any in the groups inside one that
// has. A fault in the cache could only cost time, as the claim on `has_obstacle` shows.

import ./descent { Token }
import ./nesting { Nesting }

// The indexes of the tokens of one kind. `later` has those after `next`, from the last to the
// first.
type Occurrences { next: Size, later: List<Size> = [] }

internal type ObstacleCache<T: Token> {
  // The closing bracket of the cached group.
  closing: Size = 0,

  // The kinds that may be ordinary resuming points, nearest first.
  candidates: Heap<Occurrences> = Heap(),

  // The kinds that were seen not to be. Only a construct that's newer than the innermost one at the
  // last lookup can have declared them since.
  set_aside: Map<T.Kind, Occurrences> = Map(),
  last_construct: Size = 0,
}

internal fn ObstacleCache.new() -> ObstacleCache<T> { ObstacleCache {} }

// Whether the group with these brackets holds an ordinary resuming point.
internal fn ObstacleCache.has_obstacle(
  edit self,
  tokens: [T],
  opening: Size,
  closing: Size,
  nesting: Nesting<T.Kind>,
) -> Bool {
  proved require closing < tokens.size
  claim result
    == any index in opening + 1..=closing { nesting.is_ordinary_point(tokens[index].kind()) }

  if @first_after(opening, tokens, nesting) is some(index) and index <= closing { return true }

  for index in opening + 1..=closing {
    if nesting.is_ordinary_point(tokens[index].kind()) {
      @fill(tokens, opening, closing, nesting)
      return true
    }
  }

  false
}

// Replaces what's cached with the tokens of this group.
fn ObstacleCache.fill(
  edit self,
  tokens: [T],
  opening: Size,
  closing: Size,
  nesting: Nesting<T.Kind>,
) {
  proved require closing < tokens.size

  var by_kind = Map<T.Kind, Occurrences>()
  for index in reverse opening + 1..=closing {
    kind = tokens[index].kind()
    if edit by_kind.get(kind) is some(occurrences) {
      occurrences.later.push(replace(edit occurrences.next, index))
    } else {
      by_kind[kind] = Occurrences { next: index }
    }
  }

  self = ObstacleCache { closing, last_construct: nesting.innermost_id() }
  for (_, occurrences) in take by_kind.into_list() { @candidates.push(occurrences, is_nearer) }
}

// Returns the first cached token after `opening` that's an ordinary resuming point. It forgets the
// tokens up to `opening`, since recovery never goes back.
fn ObstacleCache.first_after(
  edit self,
  opening: Size,
  tokens: [T],
  nesting: Nesting<T.Kind>,
) -> Size? {
  claim if result is some(index) {
    opening < index < tokens.size and nesting.is_ordinary_point(tokens[index].kind())
  }

  if opening >= @closing { return none }
  @restore_declared(nesting)

  // Each pass but the last removes a candidate or brings it up to date, which none needs twice.
  for _ in 0..=@candidates.size {
    index = try @candidates.peek()?.next
    kind = try tokens.get(index)?.kind()
    is_ordinary = nesting.is_ordinary_point(kind)
    if is_ordinary and index > opening { return index }

    var occurrences = try @candidates.pop(is_nearer)
    if not is_ordinary {
      @set_aside.put(kind, occurrences)
    } else if occurrences.move_past(opening) {
      @candidates.push(occurrences, is_nearer)
    }
  }

  none
}

// Makes a candidate again of each kind that has been declared since it was set aside.
fn ObstacleCache.restore_declared(edit self, nesting: Nesting<T.Kind>) {
  for point in nesting.ordinary_points_after(@last_construct) {
    if @set_aside.swap_remove(point.kind) is some(occurrences) {
      @candidates.push(occurrences, is_nearer)
    }
  }

  @last_construct = nesting.innermost_id()
}

// Returns false if there's no token of this kind after the index.
fn Occurrences.move_past(edit self, index: Size) -> Bool {
  while @next <= index {
    decreases @later.size

    @next = @later.pop() else return false
  }

  true
}

fn is_nearer(a: Occurrences, b: Occurrences) -> Bool { a.next < b.next }
