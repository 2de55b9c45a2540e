// Prints the tree and the errors of the source that it's given as an argument, or of a sample.

import descent { Element }
import scan
import ./grammar { Syntax }
import ./lexer { Kind, Token }

const sample = "let total = add(1, 2 ;\nif total \{ print(total $ * ) }"

fn label(element: Element<Kind, Syntax>, tokens: [Token]) -> Text {
  match element {
    :node(node) => node.kind.name
    :token(index) => tokens[index].text
    :missing(missing) => "<missing {missing.expected}>"
    :error(span) => "<error {tokens[span.start..span.end].map(token => token.text).join(" ")}>"
  }
}

pub fn report(source: Str) -> List<Text> {
  tokens = lexer.tokenize(source)
  parsed = grammar.parse(tokens)
  var lines: List<Text> = [parsed.root.kind.name]
  parsed.root.walk((element, depth) => lines.push("  ".repeat(depth) + label(element, tokens)))

  line_index = scan.LineIndex.new(source)
  for diagnostic in parsed.diagnostics {
    // A diagnostic that starts after the last token is at the end of the source.
    place = line_index.position(tokens.get(diagnostic.span.start)?.offset else source.size)
    lines.push("{place.line}:{place.column}: {diagnostic.problem}")
  }

  lines
}

fn main() {
  source: Text = if Env.args().first() is some(argument) { argument.utf8_lossy() } else { sample }
  for line in report(source) { Console.print(line) }
}
