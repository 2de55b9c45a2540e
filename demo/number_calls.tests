// The demo's own error, for a call whose callee is a bare number.
import descent { Span }
import ./grammar { parse }
import ./helpers { errors, expect_sound, outline }
import ./lexer

const number_called = "a number can't be called"

test "a call of a number is reported from the number to the end of its arguments" {
  expect errors("1(2, 3);") == ["0..6: {number_called}"]
  expect outline("1(2, 3);") == outline("f(2, 3);").replace("call f", "call 1")
}

test "only the call whose callee is the number itself is reported" {
  expect errors("let x = -7(a)(b) + 8();") == ["4..8: {number_called}", "12..15: {number_called}"]
}

test "any other callee is allowed" { expect errors("(1)(2); f(1)(2); 1 * (2);").is_empty() }

test "a call of a number is reported in order among other errors" {
  expect errors("let = 5; f(1(2), b); g(;")
    == ["1..1: expected identifier", "6..10: {number_called}", "16..16: expected ')'"]
}

test "a call of a number shares no position with another error" {
  expect errors("1(2 3);") == ["3..3: expected ','", "4..5: {number_called}"]
  expect errors("1(2(3));") == ["2..6: {number_called}", "6..7: {number_called}"]
  expect errors("$ 1(2);") == ["0..1: expected a statement", "1..5: {number_called}"]
  expect errors("a 1(2);") == ["1..1: expected ';'", "2..5: {number_called}"]
  expect errors("1(2") == ["3..3: expected ')'"]
}

test "a mistake just after a call of a number gets its own error" {
  expect errors("1(2) let y = 1;") == ["0..4: {number_called}", "4..4: expected ';'"]
  expect errors("1(2) $;") == ["0..4: {number_called}", "4..5: expected ';'"]
}

test "a call of a number, a missing block and a mistake below them each get an error" {
  expect errors("if 1(2) b; c d;")
    == ["1..5: {number_called}", `5..6: expected '{'`, "8..8: expected ';'"]
}

test "a call of a number isn't reported just after another error" {
  expect errors("1(2;") == ["3..3: expected ')'"]
}

test "each of many calls of a number is reported" {
  diagnostics = parse(lexer.tokenize("1(2); ".repeat(200_000))).diagnostics
  expect diagnostics.size == 200_000
  expect diagnostics.all(each => each.problem == :custom(number_called))
  expect diagnostics.last()?.span == Span { start: 999_995, end: 999_999 }
}

// Tokens of any kind would seldom make a call of a number.
table Fragment | source: Str {
  call         | "1("
  number       | "1"
  close        | ")"
  comma        | ","
  semicolon    | ";"
  stray        | "$"
}

test "calls of numbers, however broken, have the tree of calls of names" (
  fragments: List<Fragment>,
) {
  source = fragments.map(fragment => fragment.source).join(" ")
  expect outline(source).replace("1", "x") == outline(source.replace("1", "x"))

  tokens = lexer.tokenize(source)
  expect_sound(tokens, parse(tokens))
}
