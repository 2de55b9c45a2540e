// Markers, looking ahead and finishing, and the bugs that a grammar can have in using those.
import ./helpers { LetterParser, letters, panics, parsed }

fn brackets(edit parser: LetterParser) {
  marker = parser.open()
  if not parser.eat('[') { return parser.abandon(marker) }
  while parser.is_at_any(['a', '[']) {
    if not parser.eat('a') { brackets(edit parser) }
  }

  _ = parser.eat(']')
  parser.close(marker, "group")
}

test "markers nest" {
  expect parsed("[a[[]a]]", brackets) == "(root (group [ a (group [ (group [ ]) a ]) ]))"
}

test "no tokens make an empty root" { expect parsed("", brackets) == "(root)" }

test "an abandoned marker leaves its children to the enclosing node" {
  outline = parsed("ab", (edit parser) => {
    outer = parser.open()
    parser.advance()
    inner = parser.open()
    parser.advance()
    parser.abandon(inner)
    parser.close(outer, "pair")
  })

  expect outline == "(root (pair a b))"
}

test "looking ahead consumes nothing, and finds nothing past the end" {
  tokens = letters("ab")
  var parser = LetterParser.new(tokens)
  expect parser.peek() == 'a' and parser.peek(1) == 'b' and parser.peek(2) is none
  expect not parser.eat('b') and parser.position() == 0
  expect parser.eat('a') and parser.eat('b') and parser.is_at_end()
}

test "tokens that the grammar leaves go in an error node" {
  expect parsed("[]xy", brackets)
    == "(root (group [ ]) <error x y>) | 2..4 expected the end of the input"
}

test "closing markers out of order is a bug in the grammar" {
  expect panics("abcd", (edit parser) => {
    outer = parser.open()
    inner = parser.open()
    parser.close(outer, "outer")
    parser.close(inner, "inner")
  })
}

test "advancing past the end is a bug in the grammar" {
  expect not panics("abcd", (edit parser) => for _ in 0..4 { parser.advance() })
  expect panics("abcd", (edit parser) => for _ in 0..5 { parser.advance() })
}

test "a parse can't finish while a marker is open" {
  expect panics("a", (edit parser) => { Marker { .. } = take parser.open() })
}
