// The stack of constructs that are open, and the kinds of token at which they can resume.

// `inherited` is how many ordinary resuming points there were before this construct added its own.
// `local_points` has the latest local declaration of each kind, by this construct or one around it.
// That holds wherever an earlier one does, so the others needn't be looked at.
type Construct<K: Owned> {
  id: Size,
  first_child: Size,
  inherited: Size,
  local_points: List<LocalPoint<K>>,
}

type LocalPoint<K: Owned> { kind: K, position: Size }

// A construct's local resuming points, and the position of the token that was next when it began.
pub spec data LocalDeclaration<K: Owned> { kinds: List<K>, position: Int }

internal type Nesting<K: Equal + Copy + Owned> {
  constructs: List<Construct<K>> = [],
  last_id: Size = 0,

  // The ordinary ones. This has each kind once, so recovery takes no longer when the nesting is
  // deep.
  resuming_points: List<K> = [],

  // What each construct declared, from the outermost to the innermost.
  pub readonly declarations: ProofOnly<List<List<K>>> = proof_only([]),
  pub readonly local_declarations: ProofOnly<List<LocalDeclaration<K>>> = proof_only([]),
}
  claim @declarations.size == @constructs.size
  claim @local_declarations.size == @constructs.size
  claim every i, construct in @constructs {
    stands_for(construct.local_points, @local_declarations[..i + 1])
  }
  claim is_union(@resuming_points, @declarations)
  claim every i, construct in @constructs {
    construct.inherited <= @resuming_points.size
      and is_union(@resuming_points[..construct.inherited], @declarations[..i])
  }
  claim every later in 0..@constructs.size {
    every earlier in 0..later {
      @constructs[earlier].inherited <= @constructs[later].inherited
    }
  }

internal fn Nesting.new() -> Nesting<K> { Nesting {} }

internal fn Nesting.depth(self) -> Size { @constructs.size }

// No two constructs of one parse have the same id, and the root's is 0.
internal fn Nesting.innermost_id(self) -> Size { @constructs.last()?.id else 0 }

// Where the children of the innermost construct begin. Outside any construct, they're the root's.
internal fn Nesting.first_child(self) -> Size { @constructs.last()?.first_child else 0 }

internal fn Nesting.resumes_at(self, kind: K) -> Bool {
  claim result == @declarations.any(declared => declared.has(kind))

  @resuming_points.has(kind)
}

// Whether this kind is a local resuming point in the group that opens at `opening`, which is -1 for
// a token that's in no group.
internal fn Nesting.resumes_locally_at(self, kind: K, opening: Int) -> Bool {
  claim result == holds_in(@local_declarations, kind, opening)

  @local_points().any(point => point.kind == kind and opening < point.position)
}

fn Nesting.local_points(self) -> [LocalPoint<K>] {
  claim stands_for(result, @local_declarations)

  if @constructs.last() is some(innermost) { innermost.local_points[..] } else { [] }
}

internal fn Nesting.enter(
  edit self,
  first_child: Size,
  resume_at: [K],
  resume_locally_at: [K],
  position: Size,
) {
  proved require every declared in @local_declarations { declared.position <= position }

  local_points = redeclared(@local_points(), resume_locally_at, position)
  spec added = LocalDeclaration { kinds: resume_locally_at, position }
  prove stands_for(local_points, @local_declarations + [added])
  @local_declarations = proof_only(@local_declarations + [added])

  @last_id += 1
  inherited = @resuming_points.size
  @constructs.push(Construct { id: @last_id, first_child, inherited, local_points })
  for kind in resume_at { @resuming_points.push_unique(kind) }
  @declarations = proof_only(@declarations + [resume_at])
}

// Ends the innermost construct, and returns its `first_child`.
internal fn Nesting.leave(edit self) -> Size {
  construct = @constructs.pop() else panic("each construct is left once")
  @resuming_points.truncate(construct.inherited)
  @declarations = proof_only(@declarations[..@constructs.size])
  @local_declarations = proof_only(@local_declarations[..@constructs.size])
  construct.first_child
}

fn redeclared<K: Equal + Copy + Owned>(
  points: [LocalPoint<K>],
  kinds: [K],
  position: Size,
) -> List<LocalPoint<K>> {
  claim every point in result {
    points.has(point) or (kinds.has(point.kind) and point.position == position)
  }

  claim every point in points { kinds.has(point.kind) or result.has(point) }
  claim every kind in kinds { result.has(LocalPoint { kind, position }) }

  var latest = points.filter(point => not kinds.has(point.kind))
  for kind in kinds { latest.push(LocalPoint { kind, position }) }
  latest
}

// Whether one of these declarations has this kind, and was made after `opening` had been passed.
pub spec fn holds_in<K: Equal + Owned>(
  declarations: [LocalDeclaration<K>],
  kind: K,
  opening: Int,
) -> Bool {
  declarations.any(declared => declared.kinds.has(kind) and opening < declared.position)
}

// Each point was declared, and each declaration of a kind has a point that's at least as late.
spec fn stands_for<K: Equal + Owned>(
  points: [LocalPoint<K>],
  declarations: [LocalDeclaration<K>],
) -> Bool {
  are_declared(points, declarations) and every declared in declarations {
    every kind in declared.kinds {
      any point in points { point.kind == kind and point.position >= declared.position }
    }
  }
}

spec fn are_declared<K: Equal + Owned>(
  points: [LocalPoint<K>],
  declarations: [LocalDeclaration<K>],
) -> Bool {
  every point in points {
    any declared in declarations {
      declared.kinds.has(point.kind) and declared.position == point.position
    }
  }
}

spec fn is_union<K: Equal + Owned>(points: [K], sets: [List<K>]) -> Bool {
  every kind: K { points.has(kind) == sets.any(set => set.has(kind)) }
}
