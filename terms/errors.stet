// The terms in which claims say which errors there are, and which a call adds.

part of descent

pub spec fn Parser.has_no_errors(self) -> Bool {
  @reporter.diagnostics.size == 0 and tree.faults(@builder.pending).size == 0
}

pub spec fn Parser.has_diagnostic_at(self, position: Int) -> Bool {
  any diagnostic in @reporter.diagnostics {
    diagnostic.span.start <= position <= diagnostic.span.end
  }
}

// No diagnostic covers a token from this position on, or lies in the gap before one.
pub spec fn Parser.has_no_error_from(self, position: Int) -> Bool {
  every diagnostic in @reporter.diagnostics {
    diagnostic.span.start < position and diagnostic.span.end <= position
  }
}

// Whether an error of the kit's would now be a follow-on error.
pub spec fn Parser.is_suppressing(self) -> Bool {
  @reporter.reach() == @position() and not @reporter.has_kept_place
}

pub spec fn Parser.has_same_errors(self, other: Parser<T, N>) -> Bool {
  identical(@reporter, other.reporter)
    and tree.faults(@builder.pending) == tree.faults(other.builder.pending)
}

// The tree so far, the next token and all that decides how parsing goes on are as they were.
pub spec fn Parser.differs_only_in_diagnostics(self, before: Parser<T, N>) -> Bool {
  identical(self, Parser { ..before, reporter: @reporter })
}

// The earlier diagnostics are untouched, and one more starts at the token that was next.
pub spec fn Parser.has_new_diagnostic(self, before: Parser<T, N>) -> Bool {
  earlier = before.reporter.diagnostics
  @reporter.diagnostics.size == earlier.size + 1
    and identical(@reporter.diagnostics[..earlier.size], earlier)
    and @reporter.diagnostics[earlier.size].span.start == before.position()
}

// The earlier diagnostics are untouched. Unless the last of them ends at the next token, one has
// been added with this message. It runs up to the next token, from `from` or from just past the
// last one, and suppresses the kit's next error only if it's empty.
pub spec fn Parser.has_reported(self, message: Str, from: Size, before: Parser<T, N>) -> Bool {
  earlier = before.reporter.diagnostics
  start = match earlier.last() {
    some(last) if last.span.start == last.span.end => max(from, last.span.end + 1)
    some(last) => max(from, last.span.end)
    none => from
  }

  if before.reporter.reach() == @position() {
    identical(@reporter, before.reporter)
  } else {
    start <= @position()
      and @is_suppressing() == (start == @position())
      and identical(
        @reporter.diagnostics,
        earlier
          + [Diagnostic { span: Span { start, end: @position() }, problem: :custom(message) }],
      )
  }
}
