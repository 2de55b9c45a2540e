// The terms in which claims say what a list declares, what correct input to it is, and how it gets
// from one item to the next.

part of descent

// The kinds that end the list, and its separator.
pub spec fn ListShape.delimiting<K: Equal + Owned>(self) -> [K] {
  @until + if @separator is some(separator) { [separator] } else { [] }
}

// What the list adds to the parser's ordinary declarations, and then to its local ones.
pub spec fn ListShape.ordinary_points<K: Equal + Owned>(self) -> [K] {
  if @resumes_locally { @resume_at } else { @delimiting() + @resume_at }
}

pub spec fn ListShape.local_points<K: Equal + Owned>(self) -> [K] {
  if @resumes_locally { @delimiting() } else { [] }
}

// Whether this kind is a resuming point within the list.
pub spec fn ListShape.declares<K: Equal + Owned>(self, kind: K) -> Bool {
  @delimiting().has(kind) or @resume_at.has(kind)
}

// A separator that's also in `until` ends the list instead.
pub spec fn ListShape.separates<K: Equal + Owned>(self, kind: K) -> Bool {
  @separator is some(separator) and separator == kind and not @until.has(kind)
}

// What correct input has next: an item that starts at some position, or the list's end.
pub spec type ListStep = item(Int) | end(Int) | mismatch

// Says what it means for input to match a list, from position `at` up to the next item or the end.
pub spec fn list_step<T: Token>(
  shape: ListShape<T.Kind>,
  tokens: [T],
  resuming_points: ResumingPoints<T.Kind>,
  at: Int,
  is_after_item: Bool,
) -> ListStep {
  has_separator = is_after_item and 0 <= at < tokens.size and shape.separates(tokens[at].kind())
  next = if has_separator { at + 1 } else { at }
  may_go_on = has_separator or not is_after_item or shape.separator is none
  may_end = if has_separator {
    shape.allows_trailing_separator
  } else {
    is_after_item or shape.allows_empty
  }

  ending: ListStep = if may_end { :end(next) } else { :mismatch }

  kind = tokens.get(next)?.kind() else return ending
  if shape.until.has(kind) { return ending }
  if shape.starts.has(kind) and may_go_on { return :item(next) }

  // The list says that this token begins one of its own items, so a separator was left out.
  if shape.starts.has(kind) and shape.resume_at.has(kind) { return :mismatch }

  if resuming_points.has(kind, next) and not shape.separates(kind) { ending } else { :mismatch }
}

// The step that a list has to take from here, if the input matches. It's free to take any if it's
// beyond the depth limit, if its last item consumed nothing, or if it has just taken a separator.
spec fn Parser.wanted_step(self, shape: ListShape<T.Kind>, progress: ListProgress) -> ListStep {
  is_on_track = @is_within_depth_limit()
    and @position() >= progress.next_item_from
    and progress.previous != :separator
  if not is_on_track { return :mismatch }
  list_step(shape, @tokens, @resuming_points(), @position(), progress.previous == :item)
}

// The list has taken this step since `before`, and added no error.
spec fn Parser.has_followed(self, step: ListStep, has_item: Bool, before: Parser<T, N>) -> Bool {
  match step {
    :item(start) => has_item and @position() == start and @has_same_errors(before)
    :end(end) => not has_item and @position() == end and @has_same_errors(before)
    :mismatch => true
  }
}

// Partway through such a step, the list has added no error, and has taken at most one separator.
spec fn Parser.is_partway(
  self,
  shape: ListShape<T.Kind>,
  progress: ListProgress,
  before: Parser<T, N>,
  earlier: ListProgress,
) -> Bool {
  @has_same_errors(before)
    and progress.next_item_from == earlier.next_item_from
    and if progress.previous == :separator {
      earlier.previous == :item
        and @position() == before.position() + 1
        and @tokens.get(before.position()) is some(token)
        and shape.separates(token.kind())
    } else {
      progress.previous == earlier.previous and @position() == before.position()
    }
}

// An item begins at the next token, which is past the last item's start and doesn't end the list.
spec fn Parser.has_begun_item(
  self,
  shape: ListShape<T.Kind>,
  progress: ListProgress,
  earlier: ListProgress,
) -> Bool {
  @is_at_any(shape.starts)
    and not @is_at_any(shape.until)
    and earlier.next_item_from <= @position() < progress.next_item_from <= @tokens.size
    and progress.previous == :item
    and progress.next_item_from == @position() + 1
}

// A list mustn't make up a separator to take a token at which only an enclosing construct resumes.
// The last item ended at `from`.
spec fn Parser.may_take_another_item(self, shape: ListShape<T.Kind>, from: Int) -> Bool {
  shape.separator is none
    or @has_accepted_separator(shape, from)
    or not @is_declared_at(@position())
    or @is_at_any(shape.resume_at)
}

// Whether the innermost node has the list's separator, at or after `from`, and didn't skip it.
spec fn Parser.has_accepted_separator(self, shape: ListShape<T.Kind>, from: Int) -> Bool {
  shape.separator is some(separator) and any element in @builder.pending {
    element is :token(index) and from <= index < @position() and @tokens[index].kind() == separator
  }
}
