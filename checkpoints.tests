// What a node holds when it's opened at a checkpoint: first in examples, and then in generated
// grammars. checkpoint_misuse.tests has the checkpoints that are refused.
import ./descent { Checkpoint }
import ./helpers { LetterParser, parsed }

fn sum(edit parser: LetterParser) {
  start = parser.checkpoint()
  parser.expect_token('1', followed_by: ['+'])
  while parser.is_at('+') {
    marker = parser.open_at(start)
    parser.advance()
    parser.expect_token('1', followed_by: ['+'])
    parser.close(marker, "sum")
  }
}

test "a checkpoint lets operators group to the left" {
  expect parsed("1", sum) == "(root 1)"
  expect parsed("1+1+1", sum) == "(root (sum (sum 1 + 1) + 1))"
}

test "a node that's opened at a checkpoint holds the errors since then" {
  expect parsed("?+1", sum) == "(root (sum <error ?> <missing 1> + 1)) | 0..1 expected 1"
}

// Makes `left` only after taking the checkpoint at which it ends, and then makes `right` from that.
fn left_and_right(edit parser: LetterParser, left: Str, right: Str) {
  first = parser.checkpoint()
  for kind in left.chars { parser.expect_token(kind, followed_by: ['b']) }
  second = parser.checkpoint()
  parser.close(parser.open_at(first), "left")
  for kind in right.chars { parser.expect_token(kind, followed_by: ['c']) }
  parser.close(parser.open_at(second), "right")
}

fn a_then_b(source: Str) -> Text {
  parsed(source, (edit parser) => left_and_right(edit parser, "a", "b"))
}

test a_then_b {
  "ab"  => "(root (left a) (right b))"
  "?ab" => "(root (left <error ?> a) (right b)) | 0..1 expected a"
  "?b"  => "(root (left <error ?> <missing a>) (right b)) | 0..1 expected a"
}

fn aa_then_bc(source: Str) -> Text {
  parsed(source, (edit parser) => left_and_right(edit parser, "aa", "bc"))
}

test aa_then_bc {
  "aabc" => "(root (left a a) (right b c))"
  "aac"  => "(root (left a a) (right <missing b> c)) | 2..2 expected b"
}

test "two checkpoints with nothing between them are one place" {
  expect parsed("b", (edit parser) => left_and_right(edit parser, "", "b"))
    == "(root (right (left) b))"
}

// Takes a checkpoint before each of a, b and c, and then makes a node from each, the last first.
fn nodes_from_the_right(edit parser: LetterParser) {
  first = parser.checkpoint()
  parser.expect_token('a', followed_by: ['b'])
  second = parser.checkpoint()
  parser.expect_token('b', followed_by: ['c'])
  third = parser.checkpoint()
  parser.expect_token('c')
  parser.close(parser.open_at(third), "z")
  parser.close(parser.open_at(second), "y")
  parser.close(parser.open_at(first), "x")
}

test "checkpoints at one position keep the missing tokens between them apart" {
  expect parsed("a?c", nodes_from_the_right)
    == "(root (x a (y <error ?> <missing b> (z c)))) | 1..2 expected b"
  expect parsed("", nodes_from_the_right)
    == "(root (x <missing a> (y <missing b> (z <missing c>)))) | 0..0 expected a"
}

// Wraps an optional m, and then that with the a before it, and then opens a node where both end.
fn nodes_that_end_together(edit parser: LetterParser) {
  first = parser.checkpoint()
  parser.expect_token('a')
  second = parser.checkpoint()
  _ = parser.eat('m')
  third = parser.checkpoint()
  parser.close(parser.open_at(second), "mark")
  parser.close(parser.open_at(first), "left")
  parser.expect_token('b')
  parser.close(parser.open_at(third), "right")
}

// Wraps an optional m, and then opens nodes at the checkpoints from before and after it did so.
fn nodes_that_begin_together(edit parser: LetterParser) {
  first = parser.checkpoint()
  _ = parser.eat('m')
  second = parser.checkpoint()
  parser.close(parser.open_at(first), "mark")
  third = parser.checkpoint()
  parser.expect_token('b')
  parser.close(parser.open_at(second), "inner")
  parser.close(parser.open_at(third), "outer")
}

test "a node that happens to be empty doesn't spoil a checkpoint" {
  expect parsed("amb", nodes_that_end_together) == "(root (left a (mark m)) (right b))"
  expect parsed("ab", nodes_that_end_together) == "(root (left a (mark)) (right b))"
  expect parsed("mb", nodes_that_begin_together) == "(root (mark m) (outer (inner b)))"
  expect parsed("b", nodes_that_begin_together) == "(root (outer (inner (mark) b)))"
}

// The generated grammars keep every checkpoint, and use them in any order that the documentation
// allows. `wrap` counts back among those that are still good.
type Call = eat_a | expect_a | take_checkpoint | wrap(u8, Wrapping)

data Wrapping { inside: List<Call>, is_abandoned: Bool }

// A child is hollow if it's a node with no token, missing token or error node anywhere in it.
data Child { outline: Text, is_hollow: Bool = false }

// A checkpoint, and how many of its construct's children come before it.
data Kept { checkpoint: Checkpoint, children_before: Size }

fn outline_of(kind: Str, children: [Child]) -> Text {
  "({kind}{children.map(child => " {child.outline}").join("")})"
}

// Where a checkpoint is once the children from `first` on are one node, unless that's across it.
fn Kept.after_wrapping(self, children: [Child], first: Size) -> Kept? {
  if @children_before <= first { return self }
  if children[@children_before..].all(child => child.is_hollow) {
    Kept { ..self, children_before: first + 1 }
  } else if children[first..@children_before].all(child => child.is_hollow) {
    Kept { ..self, children_before: first }
  } else {
    none
  }
}

// Makes the calls, and returns the children that they ought to have made.
fn make_calls(edit parser: LetterParser, calls: [Call]) -> List<Child> {
  var children = List<Child>()
  var kept: List<Kept> = [Kept { checkpoint: parser.checkpoint(), children_before: 0 }]
  for call in calls {
    match call {
      :eat_a => if parser.eat('a') { children.push(Child { outline: "a" }) }
      :expect_a => {
        start = parser.position()
        is_found = parser.expect_token('a', followed_by: ['b'])
        skipped = parser.position() - start - Int(is_found)
        if skipped > 0 {
          children.push(Child { outline: "<error{" ?".repeat(skipped)}>" })
        }

        children.push(Child { outline: if is_found { "a" } else { "<missing a>" } })
        if parser.eat('b') { children.push(Child { outline: "b" }) }
      }
      :take_checkpoint => {
        kept.push(Kept { checkpoint: parser.checkpoint(), children_before: children.size })
      }
      :wrap(steps, wrapping) => {
        from = kept[kept.size - 1 - Int(steps) % kept.size]
        marker = parser.open_at(from.checkpoint)
        children += make_calls(edit parser, wrapping.inside)
        if wrapping.is_abandoned {
          parser.abandon(marker)
        } else {
          parser.close(marker, "node")
          kept = kept.filter_map(each => each.after_wrapping(children, from.children_before))
          held = children.split_off(from.children_before)
          is_hollow = held.all(child => child.is_hollow)
          children.push(Child { outline: outline_of("node", held), is_hollow })
        }
      }
    }
  }

  children
}

fn expect_right_children(source: Str, calls: [Call]) {
  var children = List<Child>()
  outline = parsed(source, (edit parser) => {
    children = make_calls(edit parser, calls)
    while parser.peek() is some(kind) {
      children.push(Child { outline: "{kind}" })
      parser.advance()
    }
  })

  expect outline.cut_text(" | ").0 == outline_of("root", children)
}

table Symbol | source: Str {
  wanted     | "a"
  follower   | "b"
  stray      | "?"
}

test "a node holds just what came after its checkpoint, in whatever order they're used" (
  input: [Symbol; 12],
  calls: List<Call>,
) {
  expect_right_children(input.map(symbol => symbol.source).join(""), calls)
}

// Generated grammars seldom have several checkpoints at one place, or several empty nodes.
test "that holds for every short grammar" {
  plain = Wrapping { inside: [], is_abandoned: false }
  choices: List<Call> = [:eat_a, :expect_a, :take_checkpoint, :wrap(0, plain), :wrap(1, plain)]
  var grammars: List<List<Call>> = [[]]
  for _ in 0..6 {
    grammars = grammars.flat_map(calls => choices.map(call => calls + [call]))
  }

  source = each("aaa", "?a")
  for calls in grammars { expect_right_children(source, calls) }
}
