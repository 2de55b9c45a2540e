// What the parser does when the next token isn't the one that the grammar wants.

part of descent

// Accepts a token of this kind, and says whether there was one.
//
// On a mismatch, it gathers unexpected tokens into an error node until it reaches that kind, one of
// `followed_by`, a resuming point or the end. Unless it found the token, it then records it as
// missing.
pub fn Parser.expect_token(edit self, kind: T.Kind, followed_by: [T.Kind] = []) -> ignorable Bool {
  claim never panics

  // The token that the grammar wants is accepted with no error, unless it's nested too deeply.
  claim if (old self).is_at(kind) and (old self).is_within_depth_limit() {
    result and @position() == (old self).position() + 1 and @has_same_errors(old self)
  }

  // It only returns true if it has just accepted that token, and a mismatch is never silent.
  claim if result {
    @position() > (old self).position() and @tokens[@position() - 1].kind() == kind
  }

  claim if not (old self).is_at(kind) { @has_diagnostic_at((old self).position()) }

  // It skips only as far as it has to.
  claim @has_not_skipped([kind], old self) and @has_not_skipped(followed_by, old self)

  // It doesn't give up early, and the tree shows where it did.
  claim result or @has_given_up(followed_by)

  if not @is_at(kind) and not @recover([kind], :token(kind), followed_by) { return false }
  @advance()
  true
}

// Like `expect_token`, for a construct that begins with one of `starts`. If it returns true, the
// next token is one of those, and you go on to parse the construct. `description` is for the error
// message, as in "an expression".
pub fn Parser.expect_start(
  edit self,
  starts: [T.Kind],
  description: Str,
  followed_by: [T.Kind] = [],
) -> Bool {
  claim never panics
  claim result == @is_at_any(starts)
  claim if (old self).is_at_any(starts) { result and identical(self, old self) }
  claim if not (old self).is_at_any(starts) { @has_diagnostic_at((old self).position()) }
  claim @has_not_skipped(starts, old self) and @has_not_skipped(followed_by, old self)
  claim result or @has_given_up(followed_by)

  @is_at_any(starts) or @recover(starts, :construct(description), followed_by)
}

// Reports an error of your own just before the next token, unless it would be a follow-on error.
pub fn Parser.report(edit self, message: Str) {
  claim @position() == (old self).position() and @has_diagnostic_at(@position())

  @reporter.report(Span { start: @position(), end: @position() }, :custom(message))
}

fn Parser.recover(
  edit self,
  wanted: [T.Kind],
  take expected: Expected<T.Kind>,
  followed_by: [T.Kind],
) -> Bool {
  claim @has_not_skipped(wanted, old self) and @has_not_skipped(followed_by, old self)

  @skip_to(@next_stop(@position(), wanted, followed_by), expected)
  if @is_at_any(wanted) { return true }
  @record_missing(expected)
  false
}

// Returns the first position at or after `from` that recovery mustn't skip.
fn Parser.next_stop(self, from: Size, wanted: [T.Kind], followed_by: [T.Kind]) -> Size {
  proved require from <= @tokens.size
  claim from <= result <= @tokens.size
  claim every index in from..result { not @is_declared_at(index) }
  claim every index in from..result {
    not wanted.has(@tokens[index].kind()) and not followed_by.has(@tokens[index].kind())
  }

  claim result == @tokens.size
    or @is_declared_at(result)
    or (wanted + followed_by).has(@tokens[result].kind())

  for index in from..@tokens.size {
    kind = @tokens[index].kind()
    if wanted.has(kind) or followed_by.has(kind) or @nesting.resumes_at(kind) { return index }
  }

  @tokens.size
}

fn Parser.can_skip(self, index: Size) -> Bool {
  @tokens.get(index) is some(token) and not @nesting.resumes_at(token.kind())
}

// Gathers the tokens before `end`, if there are any, into an error node.
fn Parser.skip_to(edit self, end: Size, take expected: Expected<T.Kind>) {
  proved require @position() <= end <= @tokens.size
  proved require every index in @position()..end { not @is_declared_at(index) }

  if end == @position() { return }
  @reporter.report(Span { start: @position(), end }, :expected(expected))
  @builder.add_error(end)
  if @nesting.depth() > @depth_limit { @is_too_deep = true }
}

fn Parser.record_missing(edit self, take expected: Expected<T.Kind>) {
  claim @position() == (old self).position()

  @reporter.report(Span { start: @position(), end: @position() }, :expected(expected))
  @builder.add_missing(expected)
}

// Something has just been recorded as missing, at a token that recovery mustn't skip or at the end.
pub spec fn Parser.has_given_up(self, followed_by: [T.Kind]) -> Bool {
  @builder.pending.last() is some(:missing(_))
    and (@is_at_end() or @is_declared_at(@position()) or @is_at_any(followed_by))
}
