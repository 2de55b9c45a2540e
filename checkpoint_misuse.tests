// Checkpoints that are refused with a panic: first in examples, and then in generated grammars.
import ./descent { Checkpoint }
import ./helpers { LetterParser, letters, panics }

test "a checkpoint from outside the innermost node is refused" {
  expect panics("abcd", (edit parser) => {
    start = parser.checkpoint()
    parser.advance()
    outer = parser.open()
    parser.abandon(parser.open_at(start))
    parser.abandon(outer)
  })
}

test "a checkpoint from outside the innermost node is refused even if nothing lies between" {
  expect panics("abcd", (edit parser) => {
    start = parser.checkpoint()
    _ = parser.expect_start(['a'], "a")
    outer = parser.open()
    parser.advance()
    parser.abandon(parser.open_at(start))
    parser.abandon(outer)
  })
}

test "a checkpoint that a node has closed across is refused" {
  expect panics("abcd", (edit parser) => {
    marker = parser.open()
    parser.advance()
    inside = parser.checkpoint()
    parser.advance()
    parser.close(marker, "pair")
    parser.advance()
    parser.abandon(parser.open_at(inside))
  })
}

test "a checkpoint that a node from an earlier one has been made across is refused" {
  wanted = each('a', 'x')
  expect panics("abcd", (edit parser) => {
    first = parser.checkpoint()
    parser.expect_token(wanted, followed_by: ['a'])
    second = parser.checkpoint()
    parser.advance()
    parser.close(parser.open_at(first), "pair")
    parser.abandon(parser.open_at(second))
  })
}

test "an error can't start past the next token, at another parse's checkpoint" {
  tokens = letters("a")
  var other = LetterParser.new(tokens)
  other.advance()
  ahead = other.checkpoint()
  expect panics("abcd", (edit parser) => parser.report_from(ahead, "wrong"))
}

// The generated grammars use their latest checkpoint anywhere, rightly or wrongly. Whether one
// panics has to depend only on its calls, or a mistake could pass every test and then crash on
// broken input.
type Step = expect_a | take_checkpoint | node(Construct)

data Construct { is_at_checkpoint: Bool, inside: List<Step>, is_abandoned: Bool }

fn run(edit parser: LetterParser, steps: [Step], edit checkpoint: Checkpoint) {
  for step in steps {
    match step {
      :expect_a => _ = parser.expect_token('a')
      :take_checkpoint => checkpoint = parser.checkpoint()
      :node(construct) => {
        marker = if construct.is_at_checkpoint { parser.open_at(checkpoint) } else { parser.open() }
        run(edit parser, construct.inside, edit checkpoint)
        if construct.is_abandoned { parser.abandon(marker) } else { parser.close(marker, "node") }
      }
    }
  }
}

// A construct is named by the indexes of the steps that lead to it. `taken_in` has the checkpoint.
fn is_misused(steps: [Step], here: List<Size>, edit taken_in: List<Size>) -> Bool {
  for index, step in steps {
    match step {
      :expect_a => {}
      :take_checkpoint => taken_in = here
      :node(construct) => {
        if construct.is_at_checkpoint and taken_in != here { return true }
        if is_misused(construct.inside, here + [index], edit taken_in) { return true }
      }
    }
  }

  false
}

test "a checkpoint is refused exactly if other markers are open than when it was taken" (
  steps: List<Step>,
  input: List<Bool>,
) {
  source = input.map(is_wanted => if is_wanted { "a" } else { "?" }).join("")
  is_refused = panics(source, (edit parser) => {
    var checkpoint = parser.checkpoint()
    run(edit parser, steps, edit checkpoint)
  })

  var taken_in = List<Size>()
  expect is_refused == is_misused(steps, [], edit taken_in)
}
