// The terms in which claims say what a list declares, and what correct input to it is.

part of descent

pub spec fn ListShape.delimiting<K: Equal + Owned>(self) -> [K] {
  @until + if @separator is some(separator) { [separator] } else { [] }
}

// What the list adds to the parser's ordinary declarations, and then to its local ones.
pub spec fn ListShape.ordinary_points<K: Equal + Owned>(self) -> [K] {
  if @resumes_locally { @resume_at } else { @delimiting() + @resume_at }
}

pub spec fn ListShape.local_points<K: Equal + Owned>(self) -> [K] {
  if @resumes_locally { @delimiting() } else { [] }
}

// Whether this kind is a resuming point within the list.
pub spec fn ListShape.declares<K: Equal + Owned>(self, kind: K) -> Bool {
  @until.has(kind) or @resume_at.has(kind) or (@separator is some(separator) and separator == kind)
}

pub spec fn ListShape.separates<K: Equal + Owned>(self, kind: K) -> Bool {
  @separator is some(separator) and separator == kind and not @until.has(kind)
}

// What correct input has next: an item that starts at some position, or the list's end.
pub spec type ListStep = item(Int) | end(Int) | mismatch

// Says what it means for input to match a list, from position `at` up to the next item or the end.
pub spec fn list_step<T: Token>(
  shape: ListShape<T.Kind>,
  tokens: [T],
  resuming_points: ResumingPoints<T.Kind>,
  at: Int,
  is_after_item: Bool,
) -> ListStep {
  has_separator = is_after_item and 0 <= at < tokens.size and shape.separates(tokens[at].kind())
  next = if has_separator { at + 1 } else { at }
  may_go_on = has_separator or not is_after_item or shape.separator is none
  may_end = if has_separator {
    shape.allows_trailing_separator
  } else {
    is_after_item or shape.allows_empty
  }

  ending: ListStep = if may_end { :end(next) } else { :mismatch }

  kind = tokens.get(next)?.kind() else return ending
  if shape.until.has(kind) { return ending }
  if shape.starts.has(kind) and may_go_on { return :item(next) }

  // The list says that this token begins one of its own items, so a separator was left out.
  if shape.starts.has(kind) and shape.resume_at.has(kind) { return :mismatch }

  if resuming_points.has(kind, next) and not shape.separates(kind) { ending } else { :mismatch }
}

// Whether the innermost node has a token of this kind, at or after `from`, that wasn't skipped.
spec fn Parser.has_accepted(self, kind: T.Kind, from: Int) -> Bool {
  any element in @builder.pending {
    element is :token(index) and from <= index < @position() and @tokens[index].kind() == kind
  }
}
