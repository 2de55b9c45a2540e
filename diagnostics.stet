// Diagnostics, and the rule that suppresses follow-on errors.

import ./tree { Expected, Span }

// `too_deep` holds the parser's `depth_limit`, and `custom` is a message from the grammar.
pub type Problem<K: Owned> = expected(Expected<K>) | too_deep(Size) | custom(Text)

pub Problem<K: Owned + Shown> is Shown {
  fn text(self) -> Text {
    match self {
      :expected(wanted) => "expected {wanted}"
      :too_deep(limit) => "nested more than {limit} levels deep"
      :custom(message) => message
    }
  }
}

// The span covers the tokens that were passed over before parsing resumed, and for an error from a
// checkpoint, those that it's about. If it's empty, the problem is in the gap before the token at
// `span.start`, or at the end of the input.
pub data Diagnostic<K: Owned> { span: Span, problem: Problem<K> }

internal type Reporter<K: Owned> {
  pub readonly diagnostics: List<Diagnostic<K>> = [],

  // The last diagnostic is the author's, and covered a token when it was reported. So the
  // parser hadn't lost its place, and the kit's next error isn't a follow-on error.
  pub readonly has_kept_place: Bool = false,
}
  claim are_apart(@diagnostics)
  claim if @has_kept_place {
    @diagnostics.last() is some(last) and last.span.start < last.span.end
  }

internal fn Reporter.new() -> Reporter<K> { Reporter {} }

// Records an error of the kit's. If it begins where the last one ended, then no token has been
// accepted since, so unless the parser has kept its place, it only lengthens the last one.
internal fn Reporter.add_kit_error(edit self, span: Span, take problem: Problem<K>) {
  proved require @reach() <= span.start
  claim @reach() == span.end and covers(@diagnostics, span) and not @has_kept_place
  claim covers_all(@diagnostics, old @diagnostics)

  // Any other error is reported as it was given, and the earlier ones are left alone.
  claim if (old self).reach() < span.start or old @has_kept_place {
    identical(@diagnostics, old @diagnostics + [Diagnostic { span, problem: old problem }])
  } else {
    @diagnostics.size == old @diagnostics.size
  }

  if not @has_kept_place
      and edit @diagnostics.last() is some(last)
      and last.span.end == span.start {
    last.span.end = span.end
  } else {
    @diagnostics.push(Diagnostic { span, problem })
  }

  @has_kept_place = false
}

// Records an error of the author's, over the part of the span that's past every diagnostic so far.
// If no token has been accepted since the last one, it's a follow-on error, and is dropped.
internal fn Reporter.add_author_error(edit self, span: Span, message: Str) {
  proved require @reach() <= span.end
  claim @reach() == span.end and covers_all(@diagnostics, old @diagnostics)

  var start = span.start
  if @diagnostics.last() is some(last) {
    if last.span.end == span.end { return }

    // No two diagnostics start at one position, so this one starts a token past an empty one.
    start = max(start, max(last.span.end, last.span.start + 1))
  }

  @diagnostics.push(Diagnostic { span: Span { start, end: span.end }, problem: :custom(message) })
  @has_kept_place = start < span.end
}

internal fn Reporter.finish(take self) -> List<Diagnostic<K>> { take @diagnostics }

// Where the last diagnostic ends, or -1 if there is none.
internal spec fn Reporter.reach(self) -> Int {
  if @diagnostics.size == 0 { -1 } else { @diagnostics[@diagnostics.size - 1].span.end }
}

// The diagnostics are in order, none starts before an earlier one ends, and no two start together.
pub spec fn are_apart<K: Owned>(diagnostics: [Diagnostic<K>]) -> Bool {
  every later in 0..diagnostics.size {
    every earlier in 0..later {
      diagnostics[earlier].span.end <= diagnostics[later].span.start
        and diagnostics[earlier].span.start < diagnostics[later].span.start
    }
  }
}

pub spec fn covers<K: Owned>(diagnostics: [Diagnostic<K>], span: Span) -> Bool {
  any diagnostic in diagnostics {
    diagnostic.span.start <= span.start and span.end <= diagnostic.span.end
  }
}

// Whatever lay within one of the earlier diagnostics still lies within one.
pub spec fn covers_all<K: Owned>(diagnostics: [Diagnostic<K>], earlier: [Diagnostic<K>]) -> Bool {
  every span: Span {
    if covers(earlier, span) { covers(diagnostics, span) }
  }
}
