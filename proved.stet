// This file is only here for its proofs, and the package's users can't import it.
//
// A script of calls stands for a grammar here, so that a claim can be about many calls.

import ./descent { ListShape, Parser, Token }

pub data AnyToken { code: Int }

pub AnyToken is Token {
  fn kind(self) -> Int { @code }
}

// What's parsed between a marker's opening and its end.
pub data Construct { resume_at: List<Int>, inside: List<Call>, is_abandoned: Bool }

// `chain` takes a checkpoint, makes its calls, and then opens each construct at that checkpoint.
// `choose` looks ahead, and makes the first list of calls if it sees that kind.
pub type Call =
  | eat(Int)
  | expect_token(Int, List<Int>)
  | expect_start(List<Int>, List<Int>)
  | report
  | advance
  | choose(Size, Int, List<Call>, List<Call>)
  | node(Construct)
  | chain(List<Call>, List<Construct>)
  | list(ListShape<Int>, List<Call>)

// However a grammar nests its constructs and lists, it ends, and it never skips a token that was
// declared outside it.
pub fn run(edit parser: Parser<AnyToken, Int>, calls: [Call]) {
  claim terminates
  claim parser.continues(old parser)

  for call in calls {
    invariant parser.continues(old parser)

    run_call(edit parser, call)
  }
}

fn run_call(edit parser: Parser<AnyToken, Int>, call: Call) {
  claim parser.continues(old parser)

  match call {
    :eat(kind) => _ = parser.eat(kind)
    :expect_token(kind, followed_by) => _ = parser.expect_token(kind, followed_by)
    :expect_start(starts, followed_by) => _ = parser.expect_start(starts, "it", followed_by)
    :report => parser.report("wrong")
    :advance => if not parser.is_at_end() { parser.advance() }
    :choose(ahead, kind, yes, no) => {
      if parser.peek(ahead) == kind { run(edit parser, yes) } else { run(edit parser, no) }
    }
    :node(construct) => {
      marker = parser.open(construct.resume_at)
      run(edit parser, construct.inside)
      if construct.is_abandoned { parser.abandon(marker) } else { parser.close(marker, 0) }
    }
    :chain(first, constructs) => {
      start = parser.checkpoint()
      run(edit parser, first)
      for construct in constructs {
        invariant parser.continues(old parser)

        marker = parser.open_at(start, construct.resume_at)
        run(edit parser, construct.inside)
        if construct.is_abandoned { parser.abandon(marker) } else { parser.close(marker, 0) }
      }
    }
    :list(shape, item) => parser.list(shape, (edit inner) => run(edit inner, item))
  }
}

// A list ends whatever its item function does. `scripts` says what that is, at each position.
pub fn any_list(edit parser: Parser<AnyToken, Int>, shape: ListShape<Int>, scripts: [List<Call>]) {
  claim terminates

  parser.list(shape, (edit inner) => {
    if scripts.get(inner.position()) is some(calls) { run(edit inner, calls) }
  })
}
