// The stack of constructs that are open, and the kinds of token at which they can resume.

import ./points { Point, Points }

// The last two are how many resuming points there were before this construct added its own.
type Construct { id: Size, first_child: Size, ordinary_before: Size, local_before: Size }

// A construct's local resuming points, and the position of the token that was next when it began.
pub spec data LocalDeclaration<K: Owned> { kinds: List<K>, position: Int }

internal type Nesting<K: Key + Copy + Owned> {
  constructs: List<Construct> = [],
  last_id: Size = 0,
  ordinary: Points<K> = Points.new(),
  local: Points<K> = Points.new(),

  // What each construct declared, from the outermost to the innermost.
  pub readonly declarations: ProofOnly<List<List<K>>> = proof_only([]),
  pub readonly local_declarations: ProofOnly<List<LocalDeclaration<K>>> = proof_only([]),
}
  claim @declarations.size == @constructs.size
  claim @local_declarations.size == @constructs.size
  claim is_union(@ordinary.stack, @declarations)
  claim stands_for(@local.stack, @local_declarations)
  claim every i, construct in @constructs {
    construct.ordinary_before <= @ordinary.stack.size
      and is_union(@ordinary.stack[..construct.ordinary_before], @declarations[..i])
  }
  claim every i, construct in @constructs {
    construct.local_before <= @local.stack.size
      and stands_for(@local.stack[..construct.local_before], @local_declarations[..i])
  }
  claim every later in 0..@constructs.size {
    every earlier in 0..later {
      @constructs[earlier].ordinary_before <= @constructs[later].ordinary_before
        and @constructs[earlier].local_before <= @constructs[later].local_before
    }
  }

internal fn Nesting.new() -> Nesting<K> { Nesting {} }

internal fn Nesting.depth(self) -> Size { @constructs.size }

// Each construct has a higher id than all that began before it, and the root's is 0.
internal fn Nesting.innermost_id(self) -> Size { @constructs.last()?.id else 0 }

// Where the children of the innermost construct begin. Outside any construct, they're the root's.
internal fn Nesting.first_child(self) -> Size { @constructs.last()?.first_child else 0 }

internal fn Nesting.is_ordinary_point(self, kind: K) -> Bool {
  claim result == @declarations.any(declared => declared.has(kind))

  @ordinary.has(kind)
}

// Whether this kind is a local resuming point in the group that opens at `opening`, which is -1 for
// a token that's in no group.
internal fn Nesting.is_local_point(self, kind: K, opening: Int) -> Bool {
  proved require opening >= -1
  claim result == holds_in(@local_declarations, kind, opening)

  @local.has_after(kind, opening)
}

// The ordinary resuming points of the open constructs that began after the one with this id.
internal fn Nesting.ordinary_points_after(self, id: Size) -> [Point<K>] {
  last_older = @constructs.find_last_where(construct => construct.id <= id) else -1
  from = @constructs.get(last_older + 1)?.ordinary_before else @ordinary.stack.size
  @ordinary.stack[from..]
}

internal fn Nesting.enter(
  edit self,
  first_child: Size,
  resume_at: [K],
  resume_locally_at: [K],
  position: Size,
) {
  @last_id += 1
  @constructs.push(Construct {
    id: @last_id,
    first_child,
    ordinary_before: @ordinary.stack.size,
    local_before: @local.stack.size,
  })

  @ordinary.push(resume_at, position)
  @local.push(resume_locally_at, position)
  @declarations = proof_only(@declarations + [resume_at])
  spec added = LocalDeclaration { kinds: resume_locally_at, position }
  @local_declarations = proof_only(@local_declarations + [added])
}

// Ends the innermost construct, and returns its `first_child`.
internal fn Nesting.leave(edit self) -> Size {
  construct = @constructs.pop() else panic("each construct is left once")
  @ordinary.truncate(construct.ordinary_before)
  @local.truncate(construct.local_before)
  @declarations = proof_only(@declarations[..@constructs.size])
  @local_declarations = proof_only(@local_declarations[..@constructs.size])
  construct.first_child
}

// Whether one of these declarations has this kind, and was made after `opening` had been passed.
pub spec fn holds_in<K: Equal + Owned>(
  declarations: [LocalDeclaration<K>],
  kind: K,
  opening: Int,
) -> Bool {
  declarations.any(declared => declared.kinds.has(kind) and opening < declared.position)
}

// Each point was declared, and each declaration of a kind has its point.
spec fn stands_for<K: Equal + Owned>(
  points: [Point<K>],
  declarations: [LocalDeclaration<K>],
) -> Bool {
  are_declared(points, declarations) and every declared in declarations {
    every kind in declared.kinds {
      any point in points { point.kind == kind and point.position == declared.position }
    }
  }
}

spec fn are_declared<K: Equal + Owned>(
  points: [Point<K>],
  declarations: [LocalDeclaration<K>],
) -> Bool {
  every point in points {
    any declared in declarations {
      declared.kinds.has(point.kind) and declared.position == point.position
    }
  }
}

spec fn is_union<K: Equal + Owned>(points: [Point<K>], sets: [List<K>]) -> Bool {
  every kind: K {
    points.any(point => point.kind == kind) == sets.any(set => set.has(kind))
  }
}
