// The terms in which claims say which constructs are open, and which tokens are resuming points.

part of descent

// The ordinary resuming points of each open construct, from the outermost to the innermost.
pub spec fn Parser.declarations(self) -> [[T.Kind]] { @nesting.declarations }

// The local ones, in the same order.
pub spec fn Parser.local_declarations(self) -> [LocalDeclaration<T.Kind>] {
  @nesting.local_declarations
}

// One more construct is open than `before`, and it has declared these.
pub spec fn Parser.has_entered(
  self,
  ordinary: [T.Kind],
  local: [T.Kind],
  before: Parser<T, N>,
) -> Bool {
  @declarations() == before.declarations() + [ordinary]
    and @local_declarations()
      == before.local_declarations() + [LocalDeclaration { kinds: local, position: @position() }]
}

// The innermost of the constructs that were open `before` has ended.
pub spec fn Parser.has_left(self, before: Parser<T, N>) -> Bool {
  @declarations() == all_but_last(before.declarations())
    and @local_declarations() == all_but_last(before.local_declarations())
}

spec fn all_but_last<Item: Exact>(items: [Item]) -> [Item] { items[..max(items.size - 1, 0)] }

// Whether the token at this index is an ordinary resuming point of an open construct.
pub spec fn Parser.is_ordinary_at(self, index: Int) -> Bool {
  0 <= index < @tokens.size and @declarations().any(kinds => kinds.has(@tokens[index].kind()))
}

// Whether it's an ordinary resuming point, or a local one that holds there.
pub spec fn Parser.is_declared_at(self, index: Int) -> Bool {
  0 <= index < @tokens.size and @resuming_points().has(@tokens[index].kind(), index)
}

pub spec fn Parser.resuming_points(self) -> ResumingPoints<T.Kind> {
  ResumingPoints { ordinary: @declarations(), local: @local_declarations(), groups: @groups }
}

// All that decides whether a token is a resuming point.
pub spec data ResumingPoints<K: Owned> {
  ordinary: List<List<K>>,
  local: List<LocalDeclaration<K>>,
  groups: Groups,
}

pub spec fn ResumingPoints.has<K: Equal + Owned>(self, kind: K, index: Int) -> Bool {
  @ordinary.any(kinds => kinds.has(kind))
    or nesting.holds_in(@local, kind, @groups.innermost_at(index))
}
