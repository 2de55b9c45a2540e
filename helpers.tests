// A language for tests, in which each character is a token and is its own kind.
import sim
import tasks
import ./descent { Parser, Token, default_depth_limit }

pub data Letter { character: Char }

pub Letter is Token {
  fn kind(self) -> Char { @character }
}

pub type LetterParser = Parser<Letter, Text>

pub const bracket_pairs: List<(Char, Char)> = [('(', ')'), ('[', ']')]

// Generated tests draw their kinds from a few cases with one-letter names, and this is such a name.
pub fn letter<Kind: Shown>(kind: Kind) -> Char { "{kind}".char_list()[0] }

pub fn letters(source: Str) -> List<Letter> {
  source.char_list().map(character => Letter { character })
}

// Parses the source, and returns the outline of its tree, followed by its diagnostics.
pub fn parsed(
  source: Str,
  grammar: fn(edit LetterParser),
  depth_limit: Size = default_depth_limit,
  pairs: [(Char, Char)] = [],
) -> Text {
  tokens = letters(source)
  var parser = LetterParser.new(tokens, depth_limit, pairs)
  grammar(edit parser)
  result = parser.finish("root")
  var text = result.root.outline(index => "{tokens[index].character}")
  for diagnostic in result.diagnostics {
    text.add(" | {diagnostic.span.start}..{diagnostic.span.end} {diagnostic.problem}")
  }

  text
}

pub fn panics(source: Str, grammar: fn(edit LetterParser), pairs: [(Char, Char)] = []) -> Bool {
  sim.allow_panics(1)
  _ = tasks.isolated(() => parsed(source, grammar, pairs: pairs)) catch _ { return true }
  false
}

pub fn only_a(edit parser: LetterParser) { _ = parser.eat('a') }

pub fn accept_rest(edit parser: LetterParser) {
  while not parser.is_at_end() { parser.advance() }
}

// Every source of up to this many characters from the alphabet.
pub fn sources_up_to(size: Size, alphabet: Str) -> List<Text> {
  var sources: List<Text> = [""]
  for _ in 0..size {
    sources = [""] + sources.flat_map(rest => alphabet.char_list().map(first => "{first}{rest}"))
  }

  sources
}
