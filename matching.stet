// What it means for input to match a script, with no recovery. This is only here for proofs.
//
// Each `after_` function starts at position `at`, and returns the position that matching input
// leads to. It returns none if the input doesn't match, or nests beyond the depth limit.

part of proved

pub spec fn matches(tokens: [AnyToken], groups: Groups, calls: [Call], depth_limit: Int) -> Bool {
  points = ResumingPoints<Kind> { ordinary: [], local: [], groups }
  after_calls(calls, Scope { tokens, points, levels_left: depth_limit }, 0) == tokens.size
}

// If the input matched up to some `end`, the parser is there, and has no more errors than before.
spec fn reaches(parser: Parser, before: Parser, end: Int?) -> Bool {
  if end is some(position) {
    parser.position() == position and parser.has_same_errors(before)
  } else {
    true
  }
}

spec data Scope { tokens: List<AnyToken>, points: ResumingPoints<Kind>, levels_left: Int }

spec fn scope_of(parser: Parser) -> Scope {
  Scope {
    tokens: parser.tokens,
    points: parser.resuming_points(),
    levels_left: parser.levels_left(),
  }
}

spec fn Scope.inside(self, ordinary: [Kind], local: [Kind], at: Int) -> Scope {
  points = ResumingPoints {
    ..@points,
    ordinary: @points.ordinary + [ordinary],
    local: @points.local + [LocalDeclaration { kinds: local, position: at }],
  }

  Scope { ..self, points, levels_left: @levels_left - 1 }
}

spec fn Scope.has(self, at: Int, kind: Kind) -> Bool {
  0 <= at < @tokens.size and @tokens[at].code == kind
}

spec fn after_calls(calls: [Call], scope: Scope, at: Int) -> Int? {
  decreases (total_weight(calls), 1)

  last = calls.last() else return at
  after_call(last, scope, try after_calls(calls[..calls.size - 1], scope, at))
}

spec fn after_call(call: Call, scope: Scope, at: Int) -> Int? {
  decreases (weight(call), 0)

  if scope.levels_left < 0 { return none }
  match call {
    :eat(kind) => if scope.has(at, kind) { at + 1 } else { at }
    :expect_token(kind, _) => if scope.has(at, kind) { at + 1 } else { none }
    :expect_start(starts, _) => if starts.any(kind => scope.has(at, kind)) { at } else { none }
    :report | :report_from(_) => none
    :advance => if at < scope.tokens.size { at + 1 } else { at }
    :choose(ahead, kind, yes, no) => {
      if scope.has(at + ahead, kind) {
        after_calls(yes, scope, at)
      } else {
        after_calls(no, scope, at)
      }
    }
    :node(construct) => after_calls(
      construct.inside,
      scope.inside(construct.resume_at, construct.resume_locally_at, at),
      at,
    )
    :chain(first, constructs) =>
      after_constructs(constructs, scope, try after_calls(first, scope, at))
    :list(shape, item) => {
      inner = scope.inside(shape.ordinary_points(), shape.local_points(), at)
      if inner.levels_left < 0 { return none }
      match list_step(shape, inner.tokens, inner.points, at, is_after_item: false) {
        :item(start) => after_items(shape, item, inner, start)
        :end(end) => end
        :mismatch => none
      }
    }
  }
}

spec fn after_constructs(constructs: [Construct], scope: Scope, at: Int) -> Int? {
  decreases (constructs.sum(each => 1 + total_weight(each.inside)), 0)

  last = constructs.last() else return at
  from = try after_constructs(constructs[..constructs.size - 1], scope, at)
  after_calls(last.inside, scope.inside(last.resume_at, last.resume_locally_at, from), from)
}

// The rest of a list, from the start of an item. An item has to have at least one token.
spec fn after_items(shape: ListShape<Kind>, item: [Call], scope: Scope, at: Int) -> Int? {
  decreases (total_weight(item), 2 + max(scope.tokens.size - at, 0))

  item_end = try after_calls(item, scope, at)
  if not (at < item_end <= scope.tokens.size) { return none }
  match list_step(shape, scope.tokens, scope.points, item_end, is_after_item: true) {
    :item(start) => after_items(shape, item, scope, start)
    :end(end) => end
    :mismatch => none
  }
}

// The size of a script, which shows that the recursion above ends.
spec fn weight(call: Call) -> Int {
  claim result > 0

  match call {
    :choose(_, _, yes, no) => 1 + total_weight(yes) + total_weight(no)
    :report_from(calls) => 1 + total_weight(calls)
    :node(construct) => 1 + total_weight(construct.inside)
    :chain(first, constructs) => {
      1 + total_weight(first) + constructs.sum(each => 1 + total_weight(each.inside))
    }
    :list(_, item) => 1 + total_weight(item)
    else => 1
  }
}

spec fn total_weight(calls: [Call]) -> Int {
  claim result >= 0

  calls.sum(call => weight(call))
}
