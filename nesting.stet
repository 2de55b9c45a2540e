// The stack of constructs that are open, and the kinds of token at which they can resume.

// `inherited` is how many resuming points there were before this construct added its own.
type Construct { id: Size, first_child: Size, inherited: Size }

internal type Nesting<K: Equal + Copy + Owned> {
  constructs: List<Construct> = [],
  last_id: Size = 0,

  // This has each kind once, so recovery takes no longer when the nesting is deep.
  resuming_points: List<K> = [],

  // What each construct declared, from the outermost to the innermost.
  pub readonly declarations: ProofOnly<List<List<K>>> = proof_only([]),
}
  claim @declarations.size == @constructs.size
  claim is_union(@resuming_points, @declarations)
  claim every i, construct in @constructs {
    construct.inherited <= @resuming_points.size
      and is_union(@resuming_points[..construct.inherited], @declarations[..i])
  }
  claim every later in 0..@constructs.size {
    every earlier in 0..later {
      @constructs[earlier].inherited <= @constructs[later].inherited
    }
  }

internal fn Nesting.new() -> Nesting<K> { Nesting {} }

internal fn Nesting.depth(self) -> Size { @constructs.size }

// No two constructs of one parse have the same id, and the root's is 0.
internal fn Nesting.innermost_id(self) -> Size { @constructs.last()?.id else 0 }

// Where the children of the innermost construct begin. Outside any construct, they're the root's.
internal fn Nesting.first_child(self) -> Size { @constructs.last()?.first_child else 0 }

internal fn Nesting.resumes_at(self, kind: K) -> Bool {
  claim result == @declarations.any(declared => declared.has(kind))

  @resuming_points.has(kind)
}

internal fn Nesting.enter(edit self, first_child: Size, resume_at: [K]) {
  @last_id += 1
  @constructs.push(Construct { id: @last_id, first_child, inherited: @resuming_points.size })
  for kind in resume_at { @resuming_points.push_unique(kind) }
  @declarations = proof_only(@declarations + [resume_at])
}

// Ends the innermost construct, and returns its `first_child`.
internal fn Nesting.leave(edit self) -> Size {
  construct = @constructs.pop() else panic("each construct is left once")
  @resuming_points.truncate(construct.inherited)
  @declarations = proof_only(@declarations[..@constructs.size])
  construct.first_child
}

spec fn is_union<K: Equal + Owned>(points: [K], sets: [List<K>]) -> Bool {
  every kind: K { points.has(kind) == sets.any(set => set.has(kind)) }
}
