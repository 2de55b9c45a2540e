// Diagnostics, and the rule that suppresses follow-on errors.

import ./tree { Expected, Span }

// `too_deep` holds the parser's `depth_limit`, and `custom` is a message from the grammar.
pub type Problem<K: Owned> = expected(Expected<K>) | too_deep(Size) | custom(Text)

pub Problem<K: Owned + Shown> is Shown {
  fn text(self) -> Text {
    match self {
      :expected(wanted) => "expected {wanted}"
      :too_deep(limit) => "nested more than {limit} levels deep"
      :custom(message) => message
    }
  }
}

// The span covers the tokens that were passed over before parsing resumed, and for an error from a
// checkpoint, those that it's about. If it's empty, the problem is in the gap before the token at
// `span.start`, or at the end of the input.
pub data Diagnostic<K: Owned> { span: Span, problem: Problem<K> }

internal type Reporter<K: Owned> { pub readonly diagnostics: List<Diagnostic<K>> = [] }
  claim are_apart(@diagnostics)

internal fn Reporter.new() -> Reporter<K> { Reporter {} }

// Records a problem. If it begins where the last one ended, then no token has been accepted since,
// so it's a follow-on error and only lengthens the last one.
internal fn Reporter.report(edit self, span: Span, take problem: Problem<K>) {
  proved require @reach() <= span.start
  claim @reach() == span.end and covers(@diagnostics, span)
  claim covers_all(@diagnostics, old @diagnostics)

  // Any other error is reported as it was given, and the earlier ones are left alone.
  claim if (old self).reach() < span.start {
    identical(@diagnostics, old @diagnostics + [Diagnostic { span, problem: old problem }])
  } else {
    @diagnostics.size == old @diagnostics.size
  }

  if edit @diagnostics.last() is some(last) and last.span.end == span.start {
    last.span.end = span.end
  } else {
    @diagnostics.push(Diagnostic { span, problem })
  }
}

// Returns the part of the span that lies past every diagnostic so far. If no part does, it returns
// the empty span at its end, which `report` takes for a follow-on error.
internal fn Reporter.clear_of_errors(self, span: Span) -> Span {
  last = @diagnostics.last() else return span
  Span { start: (last.span.end + 1).clamp(span.start, span.end), end: span.end }
}

internal fn Reporter.finish(take self) -> List<Diagnostic<K>> { take @diagnostics }

// Where the last diagnostic ends, or -1 if there is none.
internal spec fn Reporter.reach(self) -> Int {
  if @diagnostics.size == 0 { -1 } else { @diagnostics[@diagnostics.size - 1].span.end }
}

// The diagnostics are in order, and no two share a position, even at their ends.
pub spec fn are_apart<K: Owned>(diagnostics: [Diagnostic<K>]) -> Bool {
  every later in 0..diagnostics.size {
    every earlier in 0..later {
      diagnostics[earlier].span.end < diagnostics[later].span.start
    }
  }
}

pub spec fn covers<K: Owned>(diagnostics: [Diagnostic<K>], span: Span) -> Bool {
  any diagnostic in diagnostics {
    diagnostic.span.start <= span.start and span.end <= diagnostic.span.end
  }
}

// Whatever lay within one of the earlier diagnostics still lies within one.
pub spec fn covers_all<K: Owned>(diagnostics: [Diagnostic<K>], earlier: [Diagnostic<K>]) -> Bool {
  every span: Span {
    if covers(earlier, span) { covers(diagnostics, span) }
  }
}
