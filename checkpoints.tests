// Runs generated grammars that use a checkpoint anywhere, rightly or wrongly. Whether one panics
// has to depend only on its calls, or a mistake could pass every test and then crash on broken
// input.
import ./descent { Checkpoint }
import ./helpers { LetterParser, panics, parsed }

// The grammar keeps only its latest checkpoint.
type Step = expect_a | take_checkpoint | node(Construct)

data Construct { is_at_checkpoint: Bool, inside: List<Step>, is_abandoned: Bool }

fn run(edit parser: LetterParser, steps: [Step], edit checkpoint: Checkpoint) {
  for step in steps {
    match step {
      :expect_a => _ = parser.expect_token('a')
      :take_checkpoint => checkpoint = parser.checkpoint()
      :node(construct) => {
        marker = if construct.is_at_checkpoint { parser.open_at(checkpoint) } else { parser.open() }
        run(edit parser, construct.inside, edit checkpoint)
        if construct.is_abandoned { parser.abandon(marker) } else { parser.close(marker, "node") }
      }
    }
  }
}

// A construct is named by the indexes of the steps that lead to it. `taken_in` has the checkpoint.
fn is_misused(steps: [Step], here: List<Size>, edit taken_in: List<Size>) -> Bool {
  for index, step in steps {
    match step {
      :expect_a => {}
      :take_checkpoint => taken_in = here
      :node(construct) => {
        if construct.is_at_checkpoint and taken_in != here { return true }
        if is_misused(construct.inside, here + [index], edit taken_in) { return true }
      }
    }
  }

  false
}

test "a checkpoint is refused exactly if other markers are open than when it was taken" (
  steps: List<Step>,
  input: List<Bool>,
) {
  source = input.map(is_wanted => if is_wanted { "a" } else { "?" }).join("")
  is_refused = panics(source, (edit parser) => {
    var checkpoint = parser.checkpoint()
    run(edit parser, steps, edit checkpoint)
  })

  var taken_in = List<Size>()
  expect is_refused == is_misused(steps, [], edit taken_in)
}

// These grammars keep every checkpoint, and use them in any order that the documentation allows.
// `wrap` counts back among those that are still good.
type Call = eat_a | expect_a | take_checkpoint | wrap(u8, Wrapping)

data Wrapping { inside: List<Call>, is_abandoned: Bool }

// A child is hollow if it's a node with no token, missing token or error node anywhere in it.
data Child { outline: Text, is_hollow: Bool = false }

// A checkpoint, and how many of its construct's children come before it.
data Kept { checkpoint: Checkpoint, children_before: Size }

fn outline_of(kind: Str, children: [Child]) -> Text {
  "({kind}{children.map(child => " {child.outline}").join("")})"
}

// Where a checkpoint is once the children from `first` on are one node, unless that's across it.
fn Kept.after_wrapping(self, children: [Child], first: Size) -> Kept? {
  if @children_before <= first { return self }
  if children[@children_before..].all(child => child.is_hollow) {
    Kept { ..self, children_before: first + 1 }
  } else if children[first..@children_before].all(child => child.is_hollow) {
    Kept { ..self, children_before: first }
  } else {
    none
  }
}

// Makes the calls, and returns the children that they ought to have made.
fn make_calls(edit parser: LetterParser, calls: [Call]) -> List<Child> {
  var children = List<Child>()
  var kept: List<Kept> = [Kept { checkpoint: parser.checkpoint(), children_before: 0 }]
  for call in calls {
    match call {
      :eat_a => if parser.eat('a') { children.push(Child { outline: "a" }) }
      :expect_a => {
        start = parser.position()
        is_found = parser.expect_token('a', followed_by: ['b'])
        skipped = parser.position() - start - Int(is_found)
        if skipped > 0 {
          children.push(Child { outline: "<error{" ?".repeat(skipped)}>" })
        }

        children.push(Child { outline: if is_found { "a" } else { "<missing a>" } })
        if parser.eat('b') { children.push(Child { outline: "b" }) }
      }
      :take_checkpoint => {
        kept.push(Kept { checkpoint: parser.checkpoint(), children_before: children.size })
      }
      :wrap(steps, wrapping) => {
        from = kept[kept.size - 1 - Int(steps) % kept.size]
        marker = parser.open_at(from.checkpoint)
        children += make_calls(edit parser, wrapping.inside)
        if wrapping.is_abandoned {
          parser.abandon(marker)
        } else {
          parser.close(marker, "node")
          kept = kept.filter_map(each => each.after_wrapping(children, from.children_before))
          held = children.split_off(from.children_before)
          is_hollow = held.all(child => child.is_hollow)
          children.push(Child { outline: outline_of("node", held), is_hollow })
        }
      }
    }
  }

  children
}

fn expect_right_children(source: Str, calls: [Call]) {
  var children = List<Child>()
  outline = parsed(source, (edit parser) => {
    children = make_calls(edit parser, calls)
    while parser.peek() is some(kind) {
      children.push(Child { outline: "{kind}" })
      parser.advance()
    }
  })

  expect outline.cut_text(" | ").0 == outline_of("root", children)
}

table Symbol | source: Str {
  wanted     | "a"
  follower   | "b"
  stray      | "?"
}

test "a node holds just what came after its checkpoint, in whatever order they're used" (
  input: [Symbol; 12],
  calls: List<Call>,
) {
  expect_right_children(input.map(symbol => symbol.source).join(""), calls)
}

// Generated grammars seldom have several checkpoints at one place, or several empty nodes.
test "that holds for every short grammar" {
  plain = Wrapping { inside: [], is_abandoned: false }
  choices: List<Call> = [:eat_a, :expect_a, :take_checkpoint, :wrap(0, plain), :wrap(1, plain)]
  var grammars: List<List<Call>> = [[]]
  for _ in 0..6 {
    grammars = grammars.flat_map(calls => choices.map(call => calls + [call]))
  }

  source = each("aaa", "?a")
  for calls in grammars { expect_right_children(source, calls) }
}
