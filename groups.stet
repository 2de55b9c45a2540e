// Where the groups are. A group is an opening bracket, then any run of groups and of tokens that
// aren't brackets, then the closing bracket of its pair.

import ./descent { Token }

// Each list has an entry for every token, or is empty if there are no pairs.
pub type Groups { lasts: List<Size> = [], innermosts: List<Int> = [] }
  claim @innermosts.size == @lasts.size and are_nested(@lasts)
  claim every index, opening in @innermosts { is_innermost(@lasts, opening, index) }

internal fn Groups.of<T: Token>(tokens: [T], pairs: [(T.Kind, T.Kind)]) -> Groups {
  claim result.fits(tokens.size)
  claim every index in 0..tokens.size { result.last(index) == group_last(tokens, pairs, index) }

  if pairs.is_empty() { return Groups {} }
  lasts = find_lasts(tokens, pairs)
  Groups { innermosts: find_innermosts(lasts), lasts }
}

// Returns the closing bracket of the group that opens at `index`, or `index` if none opens there.
internal fn Groups.last(self, index: Size) -> Size { @lasts.get(index) else index }

// Returns the opening bracket of the innermost group that has `index` between its brackets, or -1.
internal fn Groups.innermost(self, index: Size) -> Int {
  claim -1 <= result < index and (result == -1 or index < @last(result))
  claim every later in result + 1..index { @last(later) <= index }

  @innermosts.get(index) else -1
}

internal fn repeats_a_kind<K: Key + Copy + Owned>(pairs: [(K, K)]) -> Bool {
  brackets_of(pairs).size < 2 * pairs.size
}

fn find_lasts<T: Token>(tokens: [T], pairs: [(T.Kind, T.Kind)]) -> List<Size> {
  claim result.size == tokens.size and are_nested(result)
  claim every index, last in result { last == group_last(tokens, pairs, index) }

  brackets = brackets_of(pairs)
  paired = Set.of(pairs)
  var lasts = List<Size>.filled_by(tokens.size, index => index)

  // Where the longest run of groups and of tokens that aren't brackets ends, from each position.
  var run_ends = List<Size>.filled(tokens.size + 1, tokens.size)
  for index in reverse 0..tokens.size {
    invariant every at in index..=tokens.size { run_ends[at] == run_end(tokens, pairs, at) }
    invariant every at, last in lasts {
      last == if at < index { at } else { group_last(tokens, pairs, at) }
    }

    kind = tokens[index].kind()
    end = run_ends[index + 1]
    if not brackets.has(kind) {
      run_ends[index] = end
    } else if end < tokens.size and paired.has((kind, tokens[end].kind())) {
      lasts[index] = end
      run_ends[index] = run_ends[end + 1]
    } else {
      run_ends[index] = index
    }
  }

  prove every outer, last in lasts {
    every inner in outer + 1..=last { lasts[inner] <= last }
  } by {
    run_holds_its_groups(tokens, pairs, outer + 1)
  }

  lasts
}

fn find_innermosts(lasts: [Size]) -> List<Int> {
  claim result.size == lasts.size
  claim every index, opening in result { is_innermost(lasts, opening, index) }

  var innermosts = List<Int>()
  for index in 0..lasts.size {
    // This passes over each token once in all, since later searches jump past it.
    var opening = index - 1
    while opening >= 0 and lasts[opening] <= index {
      decreases opening + 1

      opening = innermosts[opening]
    }

    innermosts.push(opening)
  }

  innermosts
}

fn brackets_of<K: Key + Copy + Owned>(pairs: [(K, K)]) -> Set<K> {
  claim every kind: K {
    result.has(kind) == pairs.any(pair => pair.0 == kind or pair.1 == kind)
  }

  var brackets = Set<K>()
  for (opening, closing) in pairs {
    brackets.add(opening)
    brackets.add(closing)
  }

  brackets
}

// Claims ask two things about a token's groups, which differ at a closing bracket.
//
// This one decides whether a local resuming point holds at the token. A closing bracket isn't
// between its own group's brackets, so that a construct can resume at it.
internal spec fn Groups.innermost_at(self, index: Int) -> Int { @innermosts.get(index) else -1 }

// This one decides whether the token can be skipped with a group, as its closing bracket is. It's
// true if the token is inside, or closes, a group that opens at or after `from` and closes before
// `end`. Groups nest, so if any of them does, the innermost does.
internal spec fn Groups.is_in_group_within(self, from: Int, end: Int, index: Int) -> Bool {
  opening = @holder(index)
  0 <= opening and from <= opening and @lasts[opening] < end
}

// The opening bracket of the innermost group that `index` is inside or closes, or -1. Without a
// name for that one group, a grammar's proof that it `continues` has to search among them, and can
// fail.
spec fn Groups.holder(self, index: Int) -> Int {
  opaque

  claim result == -1 or (0 <= result < min(index, @lasts.size) and index <= @lasts[result])
  claim every opening, last in @lasts {
    if opening < index <= last { opening <= result }
  }

  @lasts[..index.clamp(0, @lasts.size)].find_last_where(last => index <= last) else -1
}

// No group reaches past this many tokens.
internal spec fn Groups.fits(self, size: Int) -> Bool { @lasts.size <= size }

// The closing bracket of the group that opens at `index`, or `index` if none opens there.
pub spec fn group_last<T: Token>(tokens: [T], pairs: [(T.Kind, T.Kind)], index: Int) -> Int {
  end = run_end(tokens, pairs, index + 1)
  if are_paired(tokens, pairs, index, end) { end } else { index }
}

// Where the longest run of groups and of tokens that aren't brackets ends, if it begins at `from`.
spec fn run_end<T: Token>(tokens: [T], pairs: [(T.Kind, T.Kind)], from: Int) -> Int {
  claim from <= result <= max(from, tokens.size)
  decreases max(tokens.size - from, 0)

  kind = tokens.get(from)?.kind() else return from
  if not pairs.any(pair => pair.0 == kind or pair.1 == kind) {
    return run_end(tokens, pairs, from + 1)
  }

  end = run_end(tokens, pairs, from + 1)
  if are_paired(tokens, pairs, from, end) { run_end(tokens, pairs, end + 1) } else { from }
}

proof fn run_holds_its_groups<T: Token>(tokens: [T], pairs: [(T.Kind, T.Kind)], from: Int) {
  spec end = run_end(tokens, pairs, from)

  claim every index in from..=end { group_last(tokens, pairs, index) <= end }

  decreases max(tokens.size - from, 0)

  if from < end {
    run_holds_its_groups(tokens, pairs, from + 1)
    last = group_last(tokens, pairs, from)
    if last > from { run_holds_its_groups(tokens, pairs, last + 1) }
  }
}

spec fn are_paired<T: Token>(
  tokens: [T],
  pairs: [(T.Kind, T.Kind)],
  opening: Int,
  closing: Int,
) -> Bool {
  0 <= opening < closing < tokens.size
    and pairs.any(pair => pair.0 == tokens[opening].kind() and pair.1 == tokens[closing].kind())
}

// A group that opens inside another one closes inside it.
spec fn are_nested(lasts: [Size]) -> Bool {
  every outer, last in lasts {
    outer <= last < lasts.size and every inner in outer + 1..=last { lasts[inner] <= last }
  }
}

spec fn is_innermost(lasts: [Size], opening: Int, index: Int) -> Bool {
  -1 <= opening < index < lasts.size
    and (opening == -1 or index < lasts[opening])
    and every later in opening + 1..index { lasts[later] <= index }
}
