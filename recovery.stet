// What the parser does when the next token isn't the one that the grammar wants.

part of descent

// Accepts a token of this kind, and says whether there was one.
//
// On a mismatch, it gathers unexpected tokens into an error node until it reaches that kind, one of
// `followed_by`, a resuming point or the end. Unless it found the token, it then records it as
// missing. It doesn't look inside a group of brackets, unless that holds an ordinary resuming
// point.
pub fn Parser.expect_token(edit self, kind: T.Kind, followed_by: [T.Kind] = []) -> ignorable Bool {
  claim never panics

  // The token that the grammar wants is accepted with no error, unless it's nested too deeply.
  claim if (old self).is_at(kind) and (old self).is_within_depth_limit() {
    result and @position() == (old self).position() + 1 and @has_same_errors(old self)
  }

  // It only returns true if it has just accepted that token, and a mismatch is never silent.
  claim if result {
    @position() > (old self).position() and @tokens[@position() - 1].kind() == kind
  }

  claim if not (old self).is_at(kind) { @has_diagnostic_at((old self).position()) }
  claim if not (old self).is_at(kind) and not (old self).is_suppressing() {
    @has_new_diagnostic(old self)
  }

  // It skips the tokens that it passes and no others, and only as far as it has to.
  claim @has_skipped_up_to(@position() - Int(result), old self)
  claim @passes_only_in_whole_groups([kind], (old self).position(), @position() - Int(result))
  claim @passes_only_in_whole_groups(followed_by, (old self).position(), @position() - Int(result))

  // It doesn't give up early, and the tree shows where it did.
  claim result or @has_given_up(followed_by)

  if not @is_at(kind) and not @recover([kind], :token(kind), followed_by) { return false }
  @advance()
  true
}

// Like `expect_token`, for a construct that begins with one of `starts`. If it returns true, the
// next token is one of those, and you go on to parse the construct. `description` is for the error
// message, as in "an expression".
pub fn Parser.expect_start(
  edit self,
  starts: [T.Kind],
  description: Str,
  followed_by: [T.Kind] = [],
) -> Bool {
  claim never panics
  claim result == @is_at_any(starts)
  claim if (old self).is_at_any(starts) { result and identical(self, old self) }
  claim if not (old self).is_at_any(starts) { @has_diagnostic_at((old self).position()) }
  claim if not (old self).is_at_any(starts) and not (old self).is_suppressing() {
    @has_new_diagnostic(old self)
  }

  claim @has_skipped_up_to(@position(), old self)
  claim @passes_only_in_whole_groups(starts, (old self).position(), @position())
  claim @passes_only_in_whole_groups(followed_by, (old self).position(), @position())
  claim result or @has_given_up(followed_by)

  @is_at_any(starts) or @recover(starts, :construct(description), followed_by)
}

fn Parser.recover(
  edit self,
  wanted: [T.Kind],
  take expected: Expected<T.Kind>,
  followed_by: [T.Kind],
) -> Bool {
  claim @has_skipped_up_to(@position(), old self)

  end = @next_stop(@position(), wanted, followed_by)
  @skip_to(end, expected)
  if @is_at_any(wanted) { return true }
  @record_missing(expected)
  false
}

// Returns the first position at or after `from` at which recovery has to stop. It edits the parser
// only through `step_over`, to keep the obstacle cache up to date.
fn Parser.next_stop(edit self, from: Size, wanted: [T.Kind], followed_by: [T.Kind]) -> Size {
  proved require from <= @tokens.size
  claim from <= result <= @tokens.size
  claim every index in from..result { not @is_ordinary_at(index) }
  claim @splits_no_group(from, result)

  // It passes one of these, or a local resuming point, only inside a group that it skips whole.
  claim @passes_only_in_whole_groups(wanted, from, result)
  claim @passes_only_in_whole_groups(followed_by, from, result)
  claim every index in from..result {
    if @is_declared_at(index) { @groups.is_in_group_within(from, result, index) }
  }

  claim result == @tokens.size
    or @is_declared_at(result)
    or (wanted + followed_by).has(@tokens[result].kind())

  var index = from
  while index < @tokens.size {
    invariant from <= index <= @tokens.size
    decreases @tokens.size - index

    kind = @tokens[index].kind()
    if wanted.has(kind) or followed_by.has(kind) or @is_resuming_point(index) { break }
    index = @step_over(index)
  }

  index
}

// Returns the position after this token, or after its whole group if it opens one that holds no
// ordinary resuming point. All that it edits is the cache that makes the search of that group
// quick.
fn Parser.step_over(edit self, index: Size) -> Size {
  proved require index < @tokens.size
  claim index < result <= @tokens.size and @splits_no_group(index, result)
  claim result == 1 + if @holds_ordinary(index) { index } else { @group_last(index) }

  last = @groups.last(index)
  if last == index { return index + 1 }
  if @obstacle_cache.has_obstacle(@tokens, index, last, @nesting) { index + 1 } else { last + 1 }
}

// Whether the token at this index is a resuming point of either sort.
fn Parser.is_resuming_point(self, index: Size) -> Bool {
  claim result == @is_declared_at(index)

  kind = @tokens.get(index)?.kind() else return false
  @nesting.is_ordinary_point(kind) or @nesting.is_local_point(kind, @groups.innermost(index))
}

// Gathers the tokens before `end`, if there are any, into an error node.
fn Parser.skip_to(edit self, end: Size, take expected: Expected<T.Kind>) {
  proved require @position() <= end <= @tokens.size
  proved require every index in @position()..end { @may_skip(index) }
  proved require @splits_no_group(@position(), end)
  claim tree.faults(@builder.pending)
    == tree.faults(old @builder.pending)
      + if end > (old self).position() { [Span { start: (old self).position(), end }] } else { [] }

  if end == @position() { return }
  @reporter.add_kit_error(Span { start: @position(), end }, :expected(expected))
  @builder.add_error(end)
  if @nesting.depth() > @depth_limit { @is_too_deep = true }
}

fn Parser.record_missing(edit self, take expected: Expected<T.Kind>) {
  claim @position() == (old self).position()

  @reporter.add_kit_error(Span { start: @position(), end: @position() }, :expected(expected))
  @builder.add_missing(expected)
}
