// Recovery in a language whose kinds carry a value, so that the input decides how many there are.
import ./descent { Parser, Span, Token }

type Kind = start_tag | end_tag(Int) | open_brace | close_brace

data Tag { kind: Kind, name: Int = 0 }

Tag is Token {
  fn kind(self) -> Kind { @kind }
}

// Makes `<0> { <1> { </0> </1> } }`, with these end tags, and returns its diagnostics' spans.
fn errors_with_end_tags(end_names: [Int]) -> List<Span> {
  var tokens = List<Tag>()
  for name in 0..end_names.size {
    tokens.extend([Tag { kind: :start_tag, name }, Tag { kind: :open_brace }])
  }

  for name in end_names { tokens.push(Tag { kind: :end_tag(name) }) }
  tokens.grow_by(end_names.size, Tag { kind: :close_brace })

  var parser = Parser<Tag, Int>.new(tokens, pairs: [(:open_brace, :close_brace)])
  while parser.is_at(:start_tag) {
    end = Kind.end_tag(tokens[parser.position()].name)
    marker = parser.open(resume_at: [end])
    parser.advance()
    parser.expect_token(end, followed_by: [:start_tag])
    parser.close(marker, 0)
  }

  parser.finish(0).diagnostics.map(diagnostic => diagnostic.span)
}

test "a group isn't skipped whole if it holds the end tag of the open element" {
  expect errors_with_end_tags([0, 1, 2]).map(span => "{span.start}..{span.end}")
    == ["1..2", "3..4", "5..8", "9..12"]
}

type Markup = word | element(Text) | entity(Char, u32)

data Marked { kind: Markup }

Marked is Token {
  fn kind(self) -> Markup { @kind }
}

test "a kind can carry text, a character or a number" {
  tokens =
    [Markup.element("a"), :entity('x', 1), :element("/a"), :word].map(kind => Marked { kind })
  var parser = Parser<Marked, Int>.new(tokens, pairs: [(:element("a"), :element("/a"))])
  marker = parser.open(resume_at: [:entity('x', 1)])
  expect not parser.expect_token(:word) and parser.position() == 1
  parser.abandon(marker)
}

test "a million tokens with 250,000 names don't stall the parser" {
  names = List.filled_by(250_000, name => name)
  expect errors_with_end_tags(if each(true, false) { names } else { names.reversed() }).size
    == 250_001
}
