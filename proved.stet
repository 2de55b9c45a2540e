// This file is only here for its proofs, and the package's users can't import it.
//
// A script of calls stands for a grammar here, so that a claim can be about many calls.

import ./descent { ListShape, Parser, Token }

pub data AnyToken { code: Int }

pub AnyToken is Token {
  fn kind(self) -> Int { @code }
}

pub type Call =
  | eat(Int)
  | expect_token(Int, List<Int>)
  | expect_start(List<Int>, List<Int>)
  | report
  | advance
  | node(List<Int>, List<Call>)

// However a grammar nests its constructs, it never skips a token that was declared outside it.
fn run(edit parser: Parser<AnyToken, Int>, calls: [Call]) {
  claim parser.continues(old parser)

  for call in calls {
    invariant parser.continues(old parser)

    match call {
      :eat(kind) => _ = parser.eat(kind)
      :expect_token(kind, followed_by) => _ = parser.expect_token(kind, followed_by)
      :expect_start(starts, followed_by) => _ = parser.expect_start(starts, "it", followed_by)
      :report => parser.report("wrong")
      :advance => if not parser.is_at_end() { parser.advance() }
      :node(resume_at, inner_calls) => {
        marker = parser.open(resume_at)
        run(edit parser, inner_calls)
        parser.close(marker, 0)
      }
    }
  }
}

// A list ends whatever its item function does. `scripts` says what that is, at each position.
pub fn any_list(edit parser: Parser<AnyToken, Int>, shape: ListShape<Int>, scripts: [List<Call>]) {
  claim terminates

  parser.list(shape, (edit inner) => {
    if scripts.get(inner.position()) is some(calls) { run(edit inner, calls) }
  })
}
