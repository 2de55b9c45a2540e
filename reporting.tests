import ./helpers { LetterParser, parsed }

test "the grammar's own errors suppress follow-on errors, and are suppressed too" {
  outline = parsed("a?b", (edit parser) => {
    parser.advance()
    parser.report("first")
    parser.report("second")
    parser.expect_token('b')
    parser.report("third")
  })

  expect outline == "(root a <error ?> b) | 1..2 first | 3..3 third"
}

test "an error from a checkpoint reaches back over nodes that were opened and closed since" {
  outline = parsed("abc", (edit parser) => {
    start = parser.checkpoint()
    first = parser.open()
    parser.advance()
    parser.close(first, "first")
    second = parser.open()
    parser.advance()
    parser.report_from(start, "wrong")
    parser.close(second, "second")
    parser.advance()
  })

  expect outline == "(root (first a) (second b) c) | 0..2 wrong"
}

test "an error can start at a checkpoint inside a node that has ended" {
  outline = parsed("abc", (edit parser) => {
    marker = parser.open()
    parser.advance()
    inside = parser.checkpoint()
    parser.advance()
    parser.close(marker, "pair")
    parser.advance()
    parser.report_from(inside, "wrong")
  })

  expect outline == "(root (pair a b) c) | 1..3 wrong"
}

test "reporting doesn't use the checkpoint up" {
  outline = parsed("abc", (edit parser) => {
    parser.advance()
    start = parser.checkpoint()
    parser.advance()
    parser.report_from(start, "wrong")
    marker = parser.open_at(start)
    parser.advance()
    parser.close(marker, "node")
  })

  expect outline == "(root a (node b c)) | 1..2 wrong"
}

fn two_reports(edit parser: LetterParser) {
  start = parser.checkpoint()
  parser.expect_token('a')
  parser.report_from(start, "first")
  parser.expect_token('b')
  parser.report_from(start, "second")
}

test "a second error from one checkpoint covers only what's past the errors before it" {
  expect parsed("ab", two_reports) == "(root a b) | 0..1 first | 1..2 second"
  expect parsed("a?b", two_reports)
    == "(root a <error ?> b) | 0..1 first | 1..2 expected b | 2..3 second"
}

test "with no token since the checkpoint, the error is in the gap before the next one" {
  outline = parsed("ab", (edit parser) => {
    parser.advance()
    parser.report_from(parser.checkpoint(), "wrong")
    parser.advance()
  })

  expect outline == "(root a b) | 1..1 wrong"
}

// Accepts a token, and reports it if it's an x.
fn anything_but_x(edit parser: LetterParser) {
  start = parser.checkpoint()
  is_x = parser.is_at('x')
  parser.advance()
  if is_x { parser.report_from(start, "no x") }
}

test "each of several bad items side by side is underlined" {
  shape = ListShape<Char> { description: "an item", starts: ['x', 'a'], until: [] }
  expect parsed("xxxa", (edit parser) => parser.list(shape, anything_but_x))
    == "(root x x x a) | 0..1 no x | 1..2 no x | 2..3 no x"
}

test "tokens that are left after the grammar's own error get their own" {
  expect parsed("xaaaa", anything_but_x)
    == "(root x <error a a a a>) | 0..1 no x | 1..5 expected the end of the input"
}

test "the grammar's own error suppresses its next one, but not the kit's after that" {
  outline = parsed("x?", (edit parser) => {
    anything_but_x(edit parser)
    parser.report("again")
    parser.expect_token('a')
  })

  expect outline == "(root x <error ?> <missing a>) | 0..1 no x | 1..2 expected a"
}

// Parses "ab(cd);", and reports all from the ( to the ) as wrong.
fn refused_group(edit parser: LetterParser) {
  parser.expect_token('a', followed_by: ['b'])
  parser.expect_token('b', followed_by: ['('])
  start = parser.checkpoint()
  parser.expect_token('(')
  parser.expect_token('c', followed_by: ['d'])
  parser.expect_token('d', followed_by: [')'])
  parser.expect_token(')', followed_by: [';'])
  parser.report_from(start, "wrong")
  parser.expect_token(';')
}

fn errors_with_refused_group(source: Str) -> Text {
  parsed(source, refused_group).cut_text(" | ").1 else ""
}

test errors_with_refused_group {
  "ab(cd);"  => "2..6 wrong"
  "b(cd);"   => "0..0 expected a | 1..5 wrong"

  // It starts where an error that it meets ends, or a token later if that one is empty.
  "a(cd);"   => "1..1 expected b | 2..5 wrong"
  "a?(cd);"  => "1..2 expected b | 2..6 wrong"
  "ab(d);"   => "3..3 expected c | 4..5 wrong"
  "ab(?c);"  => "3..4 expected c | 5..5 expected d | 6..6 wrong"

  // It's suppressed like any other error.
  "ab(cd;"   => "5..5 expected )"
  "ab(cd?;"  => "5..6 expected )"

  // It suppresses the kit's next error only if it's empty, however far it then grows.
  "ab(cd)"   => "2..6 wrong | 6..6 expected ;"
  "ab(cd)?;" => "2..6 wrong | 6..7 expected ;"
  "ab(c)?"   => "4..4 expected d | 5..6 wrong"
}
