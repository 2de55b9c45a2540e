// The terms in which claims say what recovery skips, and how groups of brackets bear on that.

part of descent

// The closing bracket of the group that opens at `index`, or `index` if none opens there.
pub spec fn Parser.group_last(self, index: Int) -> Int {
  if 0 <= index < @tokens.size { @groups.last(index) } else { index }
}

// Whether the group that opens here has an ordinary resuming point after its opening bracket.
spec fn Parser.holds_ordinary(self, opening: Int) -> Bool {
  any index in opening + 1..=@group_last(opening) { @is_ordinary_at(index) }
}

// Each group that opens among these tokens closes among them, unless it holds an ordinary resuming
// point.
spec fn Parser.splits_no_group(self, from: Int, end: Int) -> Bool {
  every opening in from..end { @group_last(opening) < end or @holds_ordinary(opening) }
}

// The indexes of the tokens that recovery has put in error nodes so far.
pub spec fn Parser.skipped(self) -> [Int] { tree.skipped(@builder.pending) }

// An ordinary resuming point is never skipped, and a local one only with a group that's still
// ahead.
pub spec fn Parser.may_skip(self, index: Int) -> Bool {
  not @is_ordinary_at(index)
    and (not @is_declared_at(index) or @groups.is_in_group_within(@position(), @tokens.size, index))
}

// The tokens that have been put in error nodes since `before` are just those from there to `end`.
pub spec fn Parser.has_skipped_up_to(self, end: Int, before: Parser<T, N>) -> Bool {
  @skipped() == before.skipped() + range_list(before.position(), end)
}

// No token of these kinds has been put in an error node since `before`, even in a group.
pub spec fn Parser.has_skipped_none(self, kinds: [T.Kind], before: Parser<T, N>) -> Bool {
  every index, token in @tokens {
    if kinds.has(token.kind()) and @skipped().has(index) { before.skipped().has(index) }
  }
}

// A token of these kinds has been put in an error node since `before` only if it's in a group that
// has opened since then. The rest of that group needn't have been skipped.
pub spec fn Parser.has_skipped_only_in_later_groups(
  self,
  kinds: [T.Kind],
  before: Parser<T, N>,
) -> Bool {
  every index, token in @tokens {
    if kinds.has(token.kind()) and @skipped().has(index) {
      before.skipped().has(index)
        or @groups.is_in_group_within(before.position(), @tokens.size, index)
    }
  }
}

// Among these tokens, each that has one of these kinds is in a group that lies wholly among them,
// and isn't an ordinary resuming point.
pub spec fn Parser.passes_only_in_whole_groups(self, kinds: [T.Kind], from: Int, end: Int) -> Bool {
  every index, token in @tokens {
    if from <= index < end and kinds.has(token.kind()) {
      @groups.is_in_group_within(from, end, index) and not @is_ordinary_at(index)
    }
  }
}

// Something has just been recorded as missing, at a token that recovery mustn't skip or at the end.
pub spec fn Parser.has_given_up(self, followed_by: [T.Kind]) -> Bool {
  @builder.pending.last() is some(:missing(_))
    and (@is_at_end() or @is_declared_at(@position()) or @is_at_any(followed_by))
}
