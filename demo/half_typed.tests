// What a statement that's half typed costs the ones below it.
import ./grammar { parse }
import ./helpers { Statement, errors, outline, program_source, shown, tokens_of }
import ./lexer { Kind, Token }

test "a half-typed statement leaves the next one whole" {
  expect outline("let x = f(1, let y = 2;")
    == "(file (let_statement let x = (call f (arguments ( 1 , <missing an argument> <missing ')'>))"
      + " <missing ';'>) (let_statement let y = 2 ;))"
}

test "an if or an else with no block costs one statement" {
  expect errors("if a g(b); g(b); h(c d);") == [`2..6: expected '{'`, "15..15: expected ','"]
  expect errors(`if a { b; } else g(b); h(c d);`) == [`7..11: expected '{'`, "15..15: expected ','"]

  parsed = parse(lexer.tokenize("if a\n" + "g(b);\n".repeat(1000) + "h(c d);"))
  expect parsed.root.children.size == 1001 and parsed.diagnostics.size == 2
}

test "the statement in place of a block ends at its semicolon, and an else can follow it" {
  expect outline(`if a g(b); else { }`)
    == `(file (if_statement if a (block <error g ( b )> <missing '{'> ;) else (block { })))`
}

test "the search for a block stops at the brace that closes an enclosing one" {
  source = `{ if a } b;`
  expect errors(source) == [`3..3: expected '{'`]
  expect outline(source)
    == `(file (block { (if_statement if a (block <missing '{'>)) }) (expression_statement b ;))`
}

test "a block is still found after junk that has no semicolon, or has one in a group" {
  expect errors(`if a = b { c; }`) == [`2..4: expected '{'`]
  expect outline(`if a = b { c; }`)
    == `(file (if_statement if a (block <error = b> { (expression_statement c ;) })))`
  expect outline(`if a [;] { c; }`)
    == `(file (if_statement if a (block <error [ ; ]> { (expression_statement c ;) })))`
}

test "a parenthesis that's never closed in a condition ends at a semicolon" {
  expect errors("if (a g(b); h(c d);") == ["3..7: expected ')'", "11..11: expected ','"]
  expect errors("if f(a; h(c d);") == ["4..4: expected ')'", "8..8: expected ','"]
  expect errors(`if f(a; b) { c; }`) == ["4..5: expected ','"]
}

// The statement after the broken source may be lost. The rest is parsed as it would be on its own.
fn expect_one_statement_lost(broken: [Token], rest_source: Str) {
  rest = lexer.tokenize(rest_source)
  tokens = broken + lexer.tokenize("g(b);") + rest

  // Enough unclosed blocks put correct statements past the depth limit, which has rules of its own.
  (whole, alone) = (parse(tokens, Size.max_items()), parse(rest, Size.max_items()))
  statements = outline(rest_source).trim_prefix("(file").trim_suffix(")")
  expect whole.root.outline(index => tokens[index].text).contains(statements)

  // An unclosed block has its error at the very end.
  from = tokens.size - rest.size
  expect shown(whole.diagnostics.filter(each => from <= each.span.start < tokens.size), from)
    == shown(alone.diagnostics)
}

test "whatever is typed above correct statements costs one of them at most" (
  broken: List<Kind>,
  rest: List<Statement>,
) {
  expect_one_statement_lost(tokens_of(broken), "{program_source(rest)} h(c d);")
}

test "a statement that's half typed costs one statement below it at most" {
  whole = lexer.tokenize(`if (x + f(1, -y)) { let z = (2); } else if g() { h(); } else { }`)
  typed = whole[..each(0..whole.size + 1)]
  expect_one_statement_lost(typed, each("k(e); h(c d);", "$ k(e);", "; k(e);"))
}
