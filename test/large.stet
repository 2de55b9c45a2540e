// Parses inputs of about a million tokens with the demo's grammar, and prints how long each took.
// Work that grew with the square of the size would never finish.

import ../demo/grammar
import ../demo/lexer

data WrongResult { input: Text, tokens_in_order: Size, errors: Size }

fn check(name: Str, source: Str, expected_errors: Size) {
  tokens = lexer.tokenize(source)
  start = Clock.monotonic()
  parsed = grammar.parse(tokens)
  Console.print("{name}: {tokens.size} tokens in {Clock.monotonic() - start}")

  var next: Size = 0, is_in_order = true
  parsed.root.walk((element, _) => {
    if element.span().start != next { is_in_order = false }
    if element is not :node(_) { next = element.span().end }
  })

  errors = parsed.diagnostics.size
  if not is_in_order or next != tokens.size or errors != expected_errors {
    fail WrongResult { input: name, tokens_in_order: next, errors }
  }
}

fn main() {
  check("correct", `let x = f(1, -y) * 2; if x { g(); } else { (x); }`.repeat(35_000), 0)
  check("an error in each statement", "let x = f(1, ;".repeat(125_000), 125_000)
  check("a chain of operators", "1" + " + 1".repeat(500_000) + ";", 0)
  check("a long argument list", "f(1" + ", 1".repeat(500_000) + ");", 0)
  check("unclosed parentheses", "(".repeat(1_000_000), 1)
  check("unclosed calls", "f(".repeat(500_000), 1)
  check("unclosed blocks", `{`.repeat(1_000_000), 1)
  check("stray characters, deep down", "(".repeat(900) + "$".repeat(1_000_000), 1)
  check("a number called in each statement", "1(2); ".repeat(200_000), 200_000)
  check(
    "numbers called, deep down",
    "1(".repeat(300) + "2(), ".repeat(250_000) + "3" + ")".repeat(300) + ";",
    250_300,
  )

  (opening, closing) = ("[".repeat(500_000), "]".repeat(500_000))
  check("nested groups", opening + "a" + closing, 1)
  check("nested groups around a keyword", opening + "let" + closing, 2)
  check("a statement in each of them", "[a;".repeat(250_000) + "let" + "]".repeat(250_000), 250_001)
  check("groups side by side", "[[] a]".repeat(200_000), 1)
  check("brackets that don't pair", opening + ")".repeat(500_000), 1)
  check("blocks past the depth limit", `{ a;`.repeat(170_000) + `b; }`.repeat(170_000), 1)
  check(
    "semicolons in a group, deep down",
    `{`.repeat(400) + "(a" + ";".repeat(1_000_000) + ");" + `}`.repeat(400),
    1,
  )

  // The ) of the construct that went too deep is recorded as missing, so one is left over.
  check("groups past the depth limit", "(".repeat(500_000) + "a" + ")".repeat(500_000) + ";", 2)
}
