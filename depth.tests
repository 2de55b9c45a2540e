// Input that nests as deep as the limit, and deeper.
import ./descent { ListShape }
import ./helpers { LetterParser, letters, parsed }

fn negation(edit parser: LetterParser) {
  if not parser.expect_start(['-', '1'], "a value") or parser.eat('1') { return }
  marker = parser.open()
  parser.expect_token('-')
  negation(edit parser)
  parser.close(marker, "minus")
}

test "input at the depth limit is accepted, and one level more is reported" {
  expect parsed("--1", negation, depth_limit: 2) == "(root (minus - (minus - 1)))"
  expect parsed("----1", negation, depth_limit: 2)
    == "(root (minus - (minus - (minus - <missing a value>))) <error - 1>)"
      + " | 2..5 nested more than 2 levels deep"
}

fn negations(edit parser: LetterParser) {
  parser.list(ListShape { description: "a value", starts: ['-', '1'], until: [] }, negation)
}

test "parsing goes on once it's back within the depth limit" {
  expect parsed("--1-1", negations, depth_limit: 2)
    == "(root (minus - (minus - <missing a value>)) 1 (minus - 1))"
      + " | 1..2 nested more than 2 levels deep"
}

test "past the depth limit, looking ahead finds nothing until the marker ends" {
  tokens = letters("abc")
  var parser = LetterParser.new(tokens, depth_limit: 0)
  marker = parser.open()
  expect parser.peek(1) == 'b' and parser.eat('a')
  expect parser.is_at_end() and parser.peek() is none and parser.peek(1) is none
  parser.abandon(marker)
  expect parser.peek() == 'b' and parser.peek(1) == 'c'
}

test "very deep input doesn't overflow the stack" {
  expect parsed("-".repeat(300_000), negation)
    .ends_with(") | 1000..300000 nested more than 1000 levels deep")
}

// Entries such as "kv", each inside the last. On "=;=;…" it only ever moves by skipping.
fn entries(edit parser: LetterParser) {
  if parser.is_at_end() { return }
  marker = parser.open()
  parser.expect_token('k', followed_by: ['='])
  parser.expect_token('v', followed_by: [';'])
  entries(edit parser)
  parser.close(marker, "entry")
}

test "the depth limit holds even if no token is ever accepted" {
  expect parsed("=;".repeat(50), entries, depth_limit: 2).count("(entry") == 3
}
