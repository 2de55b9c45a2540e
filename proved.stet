// This file is only here for its proofs, and the package's users can't import it.
//
// A script of calls stands for a grammar here, so that a claim can be about many calls.

part matching

import ./tree
import ./descent { Groups, ListShape, LocalDeclaration, Parsed, ResumingPoints, Token, list_step }

pub type Kind = u32

pub data AnyToken { code: Kind }

pub AnyToken is Token {
  fn kind(self) -> Kind { @code }
}

pub type Parser = descent.Parser<AnyToken, Int>

// What's parsed between a marker's opening and its end.
pub data Construct {
  resume_at: List<Kind>,
  resume_locally_at: List<Kind>,
  inside: List<Call>,
  is_abandoned: Bool,
}

// `chain` takes a checkpoint, makes its calls, and then opens each construct at that checkpoint.
// `report_from` takes a checkpoint, makes its calls, and then reports an error from there.
// `choose` looks ahead, and makes the first list of calls if it sees that kind.
pub type Call =
  | eat(Kind)
  | expect_token(Kind, List<Kind>)
  | expect_start(List<Kind>, List<Kind>)
  | report
  | report_from(List<Call>)
  | advance
  | choose(Size, Kind, List<Call>, List<Call>)
  | node(Construct)
  | chain(List<Call>, List<Construct>)
  | list(ListShape<Kind>, List<Call>)

// However a grammar nests its constructs and lists, it ends, and it never skips a token that was
// declared outside it, except a local one with its group. As far as the input matches, it follows
// the input and adds no error.
pub fn run(edit parser: Parser, calls: [Call]) {
  claim terminates
  claim parser.continues(old parser)
  claim reaches(
    parser,
    old parser,
    after_calls(calls, scope_of(old parser), (old parser).position()),
  )

  for done, call in calls {
    invariant parser.continues(old parser)
    invariant reaches(
      parser,
      old parser,
      after_calls(calls[..done], scope_of(old parser), (old parser).position()),
    )

    run_call(edit parser, call)
  }
}

fn run_call(edit parser: Parser, call: Call) {
  spec scope = scope_of(old parser)
  spec from = (old parser).position()

  claim parser.continues(old parser)
  claim reaches(parser, old parser, after_call(call, scope, from))

  match call {
    :eat(kind) => _ = parser.eat(kind)
    :expect_token(kind, followed_by) => _ = parser.expect_token(kind, followed_by)
    :expect_start(starts, followed_by) => _ = parser.expect_start(starts, "it", followed_by)
    :report => parser.report("wrong")
    :report_from(calls) => {
      start = parser.checkpoint()
      run(edit parser, calls)
      parser.report_from(start, "wrong")
    }
    :advance => if not parser.is_at_end() { parser.advance() }
    :choose(ahead, kind, yes, no) => {
      if parser.peek(ahead) == kind { run(edit parser, yes) } else { run(edit parser, no) }
    }
    :node(construct) => {
      marker = parser.open(construct.resume_at, construct.resume_locally_at)
      run(edit parser, construct.inside)
      if construct.is_abandoned { parser.abandon(marker) } else { parser.close(marker, 0) }
    }
    :chain(first, constructs) => {
      start = parser.checkpoint()
      run(edit parser, first)
      for done, construct in constructs {
        invariant parser.continues(old parser)
        invariant if after_calls(first, scope, from) is some(middle) {
          reaches(parser, old parser, after_constructs(constructs[..done], scope, middle))
        }

        marker = parser.open_at(start, construct.resume_at, construct.resume_locally_at)
        run(edit parser, construct.inside)
        if construct.is_abandoned { parser.abandon(marker) } else { parser.close(marker, 0) }
      }
    }
    :list(shape, item) => parser.list(shape, (edit inner) => {
      invariant if after_call(call, scope, from) is some(end) {
        parser.has_same_errors(old parser)
          and after_items(
            shape,
            item,
            scope.inside(shape.ordinary_points(), shape.local_points(), from),
            parser.position(),
          ) == end
      }

      run(edit inner, item)
    })
  }
}

// A list ends whatever its item function does. `scripts` says what that is, at each position.
pub fn any_list(edit parser: Parser, shape: ListShape<Kind>, scripts: [List<Call>]) {
  claim terminates

  parser.list(shape, (edit inner) => {
    if scripts.get(inner.position()) is some(calls) { run(edit inner, calls) }
  })
}

// Input that matches a grammar, within the depth limit, gets no diagnostic, missing token or error
// node.
pub fn parse(
  tokens: [AnyToken],
  calls: [Call],
  depth_limit: Size,
  pairs: [(Kind, Kind)],
) -> Parsed<Kind, Int> {
  claim if matches(tokens, Groups.of(tokens, pairs), calls, depth_limit) {
    result.diagnostics.size == 0 and tree.faults(result.root.children).size == 0
  }

  var parser = Parser.new(tokens, depth_limit, pairs)
  run(edit parser, calls)
  parser.finish(0)
}

// That claim would say nothing if no input matched. These are a list of lists, and `1 2 1 3 1`.
pub proof fn some_input_matches() {
  spec inner = ListShape<Kind> { description: "", starts: [1], until: [], separator: 2 }
  spec outer = ListShape<Kind> { ..inner, separator: 3, allows_empty: false }
  spec tokens = [1, 2, 1, 3, 1].map(code => AnyToken { code: Kind(code) })

  claim matches(
    tokens,
    Groups.of(tokens, []),
    [:list(outer, [:list(inner, [:expect_token(1, [])])])],
    2,
  )
}
