import ./helpers { LetterParser, letters, panics, parsed }

fn brackets(edit parser: LetterParser) {
  marker = parser.open()
  if not parser.eat('[') { return parser.abandon(marker) }
  while parser.is_at_any(['a', '[']) {
    if not parser.eat('a') { brackets(edit parser) }
  }

  _ = parser.eat(']')
  parser.close(marker, "group")
}

test "markers nest" {
  expect parsed("[a[[]a]]", brackets) == "(root (group [ a (group [ (group [ ]) a ]) ]))"
}

test "no tokens make an empty root" { expect parsed("", brackets) == "(root)" }

test "an abandoned marker leaves its children to the enclosing node" {
  outline = parsed("ab", (edit parser) => {
    outer = parser.open()
    parser.advance()
    inner = parser.open()
    parser.advance()
    parser.abandon(inner)
    parser.close(outer, "pair")
  })

  expect outline == "(root (pair a b))"
}

test "looking ahead consumes nothing, and finds nothing past the end" {
  tokens = letters("ab")
  var parser = LetterParser.new(tokens)
  expect parser.peek() == 'a' and parser.peek(1) == 'b' and parser.peek(2) is none
  expect not parser.eat('b') and parser.position() == 0
  expect parser.eat('a') and parser.eat('b') and parser.is_at_end()
}

test "tokens that the grammar leaves go in an error node" {
  expect parsed("[]xy", brackets)
    == "(root (group [ ]) <error x y>) | 2..4 expected the end of the input"
}

fn sum(edit parser: LetterParser) {
  start = parser.checkpoint()
  parser.expect_token('1', followed_by: ['+'])
  while parser.is_at('+') {
    marker = parser.open_at(start)
    parser.advance()
    parser.expect_token('1', followed_by: ['+'])
    parser.close(marker, "sum")
  }
}

test "a checkpoint lets operators group to the left" {
  expect parsed("1", sum) == "(root 1)"
  expect parsed("1+1+1", sum) == "(root (sum (sum 1 + 1) + 1))"
}

test "a node that's opened at a checkpoint holds the errors since then" {
  expect parsed("?+1", sum) == "(root (sum <error ?> <missing 1> + 1)) | 0..1 expected 1"
}

// Makes `left` only after taking the checkpoint at which it ends, and then makes `right` from that.
fn left_and_right(edit parser: LetterParser, left: Str, right: Str) {
  first = parser.checkpoint()
  for kind in left.chars { parser.expect_token(kind, followed_by: ['b']) }
  second = parser.checkpoint()
  parser.close(parser.open_at(first), "left")
  for kind in right.chars { parser.expect_token(kind, followed_by: ['c']) }
  parser.close(parser.open_at(second), "right")
}

fn a_then_b(source: Str) -> Text {
  parsed(source, (edit parser) => left_and_right(edit parser, "a", "b"))
}

test a_then_b {
  "ab"  => "(root (left a) (right b))"
  "?ab" => "(root (left <error ?> a) (right b)) | 0..1 expected a"
  "?b"  => "(root (left <error ?> <missing a>) (right b)) | 0..1 expected a"
}

fn aa_then_bc(source: Str) -> Text {
  parsed(source, (edit parser) => left_and_right(edit parser, "aa", "bc"))
}

test aa_then_bc {
  "aabc" => "(root (left a a) (right b c))"
  "aac"  => "(root (left a a) (right <missing b> c)) | 2..2 expected b"
}

test "two checkpoints with nothing between them are one place" {
  expect parsed("b", (edit parser) => left_and_right(edit parser, "", "b"))
    == "(root (right (left) b))"
}

// Takes a checkpoint before each of a, b and c, and then makes a node from each, the last first.
fn nodes_from_the_right(edit parser: LetterParser) {
  first = parser.checkpoint()
  parser.expect_token('a', followed_by: ['b'])
  second = parser.checkpoint()
  parser.expect_token('b', followed_by: ['c'])
  third = parser.checkpoint()
  parser.expect_token('c')
  parser.close(parser.open_at(third), "z")
  parser.close(parser.open_at(second), "y")
  parser.close(parser.open_at(first), "x")
}

test "checkpoints at one position keep the missing tokens between them apart" {
  expect parsed("a?c", nodes_from_the_right)
    == "(root (x a (y <error ?> <missing b> (z c)))) | 1..2 expected b"
  expect parsed("", nodes_from_the_right)
    == "(root (x <missing a> (y <missing b> (z <missing c>)))) | 0..0 expected a"
}

// Wraps an optional m, and then that with the a before it, and then opens a node where both end.
fn nodes_that_end_together(edit parser: LetterParser) {
  first = parser.checkpoint()
  parser.expect_token('a')
  second = parser.checkpoint()
  _ = parser.eat('m')
  third = parser.checkpoint()
  parser.close(parser.open_at(second), "mark")
  parser.close(parser.open_at(first), "left")
  parser.expect_token('b')
  parser.close(parser.open_at(third), "right")
}

// Wraps an optional m, and then opens nodes at the checkpoints from before and after it did so.
fn nodes_that_begin_together(edit parser: LetterParser) {
  first = parser.checkpoint()
  _ = parser.eat('m')
  second = parser.checkpoint()
  parser.close(parser.open_at(first), "mark")
  third = parser.checkpoint()
  parser.expect_token('b')
  parser.close(parser.open_at(second), "inner")
  parser.close(parser.open_at(third), "outer")
}

test "a node that happens to be empty doesn't spoil a checkpoint" {
  expect parsed("amb", nodes_that_end_together) == "(root (left a (mark m)) (right b))"
  expect parsed("ab", nodes_that_end_together) == "(root (left a (mark)) (right b))"
  expect parsed("mb", nodes_that_begin_together) == "(root (mark m) (outer (inner b)))"
  expect parsed("b", nodes_that_begin_together) == "(root (outer (inner (mark) b)))"
}

test "closing markers out of order is a bug in the grammar" {
  expect panics("abcd", (edit parser) => {
    outer = parser.open()
    inner = parser.open()
    parser.close(outer, "outer")
    parser.close(inner, "inner")
  })
}

test "advancing past the end is a bug in the grammar" {
  expect not panics("abcd", (edit parser) => for _ in 0..4 { parser.advance() })
  expect panics("abcd", (edit parser) => for _ in 0..5 { parser.advance() })
}

test "a parse can't finish while a marker is open" {
  expect panics("a", (edit parser) => { Marker { .. } = take parser.open() })
}

test "a checkpoint from outside the innermost node is refused" {
  expect panics("abcd", (edit parser) => {
    start = parser.checkpoint()
    parser.advance()
    outer = parser.open()
    parser.abandon(parser.open_at(start))
    parser.abandon(outer)
  })
}

test "a checkpoint from outside the innermost node is refused even if nothing lies between" {
  expect panics("abcd", (edit parser) => {
    start = parser.checkpoint()
    _ = parser.expect_start(['a'], "a")
    outer = parser.open()
    parser.advance()
    parser.abandon(parser.open_at(start))
    parser.abandon(outer)
  })
}

test "a checkpoint that a node has closed across is refused" {
  expect panics("abcd", (edit parser) => {
    marker = parser.open()
    parser.advance()
    inside = parser.checkpoint()
    parser.advance()
    parser.close(marker, "pair")
    parser.advance()
    parser.abandon(parser.open_at(inside))
  })
}

test "a checkpoint that a node from an earlier one has been made across is refused" {
  wanted = each('a', 'x')
  expect panics("abcd", (edit parser) => {
    first = parser.checkpoint()
    parser.expect_token(wanted, followed_by: ['a'])
    second = parser.checkpoint()
    parser.advance()
    parser.close(parser.open_at(first), "pair")
    parser.abandon(parser.open_at(second))
  })
}

test "an error can't start past the next token, at another parse's checkpoint" {
  tokens = letters("a")
  var other = LetterParser.new(tokens)
  other.advance()
  ahead = other.checkpoint()
  expect panics("abcd", (edit parser) => parser.report_from(ahead, "wrong"))
}

fn negation(edit parser: LetterParser) {
  if not parser.expect_start(['-', '1'], "a value") or parser.eat('1') { return }
  marker = parser.open()
  parser.expect_token('-')
  negation(edit parser)
  parser.close(marker, "minus")
}

test "input at the depth limit is accepted, and one level more is reported" {
  expect parsed("--1", negation, depth_limit: 2) == "(root (minus - (minus - 1)))"
  expect parsed("----1", negation, depth_limit: 2)
    == "(root (minus - (minus - (minus - <missing a value>))) <error - 1>)"
      + " | 2..5 nested more than 2 levels deep"
}

fn negations(edit parser: LetterParser) {
  parser.list(ListShape { description: "a value", starts: ['-', '1'], until: [] }, negation)
}

test "parsing goes on once it's back within the depth limit" {
  expect parsed("--1-1", negations, depth_limit: 2)
    == "(root (minus - (minus - <missing a value>)) 1 (minus - 1))"
      + " | 1..2 nested more than 2 levels deep"
}

test "past the depth limit, looking ahead finds nothing until the marker ends" {
  tokens = letters("abc")
  var parser = LetterParser.new(tokens, depth_limit: 0)
  marker = parser.open()
  expect parser.peek(1) == 'b' and parser.eat('a')
  expect parser.is_at_end() and parser.peek() is none and parser.peek(1) is none
  parser.abandon(marker)
  expect parser.peek() == 'b' and parser.peek(1) == 'c'
}

test "very deep input doesn't overflow the stack" {
  expect parsed("-".repeat(300_000), negation)
    .ends_with(") | 1000..300000 nested more than 1000 levels deep")
}

// Entries such as "kv", each inside the last. On "=;=;…" it only ever moves by skipping.
fn entries(edit parser: LetterParser) {
  if parser.is_at_end() { return }
  marker = parser.open()
  parser.expect_token('k', followed_by: ['='])
  parser.expect_token('v', followed_by: [';'])
  entries(edit parser)
  parser.close(marker, "entry")
}

test "the depth limit holds even if no token is ever accepted" {
  expect parsed("=;".repeat(50), entries, depth_limit: 2).count("(entry") == 3
}
