// Runs generated grammars that use a checkpoint anywhere, rightly or wrongly. Whether one panics
// has to depend only on its calls, or a mistake could pass every test and then crash on broken
// input.
import sim
import tasks
import ./descent { Checkpoint }
import ./helpers { LetterParser, parsed }

// The grammar keeps only its latest checkpoint.
type Step = expect_a | take_checkpoint | node(Construct)

data Construct { is_at_checkpoint: Bool, inside: List<Step>, is_abandoned: Bool }

fn run(edit parser: LetterParser, steps: [Step], edit checkpoint: Checkpoint) {
  for step in steps {
    match step {
      :expect_a => _ = parser.expect_token('a')
      :take_checkpoint => checkpoint = parser.checkpoint()
      :node(construct) => {
        marker = if construct.is_at_checkpoint { parser.open_at(checkpoint) } else { parser.open() }
        run(edit parser, construct.inside, edit checkpoint)
        if construct.is_abandoned { parser.abandon(marker) } else { parser.close(marker, "node") }
      }
    }
  }
}

// A construct is named by the indexes of the steps that lead to it. `taken_in` has the checkpoint.
fn is_misused(steps: [Step], here: List<Size>, edit taken_in: List<Size>) -> Bool {
  for index, step in steps {
    match step {
      :expect_a => {}
      :take_checkpoint => taken_in = here
      :node(construct) => {
        if construct.is_at_checkpoint and taken_in != here { return true }
        if is_misused(construct.inside, here + [index], edit taken_in) { return true }
      }
    }
  }

  false
}

fn panics(source: Str, steps: [Step]) -> Bool {
  sim.allow_panics(1)
  _ = tasks.isolated(() => parsed(source, (edit parser) => {
    var checkpoint = parser.checkpoint()
    run(edit parser, steps, edit checkpoint)
  })) catch _ {
    return true
  }

  false
}

test "a checkpoint is refused exactly if other markers are open than when it was taken" (
  steps: List<Step>,
  input: List<Bool>,
) {
  source = input.map(is_wanted => if is_wanted { "a" } else { "?" }).join("")
  var taken_in = List<Size>()
  expect panics(source, steps) == is_misused(steps, [], edit taken_in)
}
