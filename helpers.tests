// A language for tests, in which each character is a token and is its own kind.
import ./descent { Parser, Token, default_depth_limit }

pub data Letter { character: Char }

pub Letter is Token {
  fn kind(self) -> Char { @character }
}

pub type LetterParser = Parser<Letter, Text>

pub fn letters(source: Str) -> List<Letter> {
  source.char_list().map(character => Letter { character })
}

// Parses the source, and returns the outline of its tree, followed by its diagnostics.
pub fn parsed(
  source: Str,
  grammar: fn(edit LetterParser),
  depth_limit: Size = default_depth_limit,
  pairs: [(Char, Char)] = [],
) -> Text {
  tokens = letters(source)
  var parser = LetterParser.new(tokens, depth_limit, pairs)
  grammar(edit parser)
  result = parser.finish("root")
  var text = result.root.outline(index => "{tokens[index].character}")
  for diagnostic in result.diagnostics {
    text.add(" | {diagnostic.span.start}..{diagnostic.span.end} {diagnostic.problem}")
  }

  text
}
