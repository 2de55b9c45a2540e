// How the demo recovers in and around groups of brackets.
import descent { Span }
import ./grammar { parse }
import ./helpers { Value, errors, expect_sound, outline, shown, value_source }
import ./lexer

fn call_statement(arguments_text: Str) -> Text {
  "(expression_statement (call f (arguments {arguments_text})) ;)"
}

test "a group in place of an argument is one error, with the comma in it" {
  source = "f(a, [b, c], d);"
  expect errors(source) == ["4..9: expected an argument"]
  expect outline(source)
    == "(file {call_statement("( a , <error [ b , c ]> <missing an argument> , d )")})"
}

test "a call doesn't resume at a comma that isn't its own" {
  source = `if x { f((b, c), d); } e;`
  call = call_statement("( (group ( b <error , c> )) , d )")
  expect errors(source) == ["7..9: expected ')'"]
  expect outline(source)
    == "(file (if_statement if x (block \{ {call} })) (expression_statement e ;))"
}

test "a block in place of an expression is skipped whole" {
  source = `let x = { a; b; }; y;`
  expect errors(source) == ["3..9: expected an expression"]
  expect outline(source)
    == `(file (let_statement let x = <error { a ; b ; }> <missing an expression> ;)`
      + " (expression_statement y ;))"
}

test "a group that begins an expression isn't skipped" {
  source = "let x = $ (a); y;"
  expect errors(source) == ["3..4: expected an expression"]
  expect outline(source)
    == "(file (let_statement let x = <error $> (group ( a )) ;) (expression_statement y ;))"
}

test "a semicolon between a call's brackets doesn't end the statement" {
  source = "f(a; b); c;"
  expect errors(source) == ["3..4: expected ','"]
  expect outline(source)
    == "(file {call_statement("( a <error ;> <missing ','> b )")} (expression_statement c ;))"
}

test "a semicolon after a bracket that's never closed ends the statement" {
  source = "f(a; g(b);"
  expect errors(source) == ["3..3: expected ')'"]
  expect outline(source)
    == "(file {call_statement("( a <missing ')'>")}"
      + " (expression_statement (call g (arguments ( b ))) ;))"
}

test "an unclosed bracket and a stray one below it make a group" {
  (paired, unclosed) = ("f(a; g(b); h(c));", "f(a; g(b); h(c);")
  expect errors(paired) == ["3..4: expected ','", "8..9: expected ','"]
  expect parse(lexer.tokenize(paired)).root.children.size == 1
  expect errors(unclosed) == ["3..3: expected ')'"]
  expect parse(lexer.tokenize(unclosed)).root.children.size == 3
}

test "a group that holds a keyword isn't skipped, though one inside it is" {
  source = "[a; [b] let y = 1; ] z;"
  expect errors(source) == ["0..1", "3..6", "11..12"].map(span => "{span}: expected a statement")
  expect outline(source)
    == "(file <error [> (expression_statement a ;) <error [ b ]> (let_statement let y = 1 ;)"
      + " <error ]> (expression_statement z ;))"
}

test "brackets that cross make no group" {
  source = "f([a, (b]), c);"
  expect errors(source) == ["2..3: expected an argument", "7..8: expected ')'"]
  expect outline(source)
    == "(file {call_statement("( <error [> a , (group ( b <error ]> )) , c )")})"
}

test "deeply nested groups are one error node" {
  tokens = lexer.tokenize("[".repeat(500_000) + "a" + "]".repeat(500_000))
  parsed = parse(tokens)
  expect parsed.root.children == [:error(Span { start: 0, end: 1_000_001 })]
  expect shown(parsed.diagnostics) == ["0..1000001: expected a statement"]
}

test "deeply nested groups around a keyword are skipped as far as that" {
  tokens = lexer.tokenize("[".repeat(500_000) + "let" + "]".repeat(500_000))
  parsed = parse(tokens)
  expect parsed.root.children is [:error(span), :node(node)]
    and span == Span { start: 0, end: 500_000 }
    and node.kind == :let_statement
  expect shown(parsed.diagnostics)
    == ["0..500000: expected a statement", "500001..1000001: expected identifier"]
}

// This doesn't depend on how recovery works: junk in brackets mustn't harm what's around it.
test "a group of junk with no keyword does no more harm than a stray character" (
  junk: List<Value>,
) {
  whole = lexer.tokenize(`let x = f(1, -y) * 2; if x { g(); } else { (x); }`)
  inside = junk.map(value => "{value_source(value)}, \{ a; } else [;] =").join(";")
  group = "[{inside}]"
  inserted = lexer.tokenize(group)
  at = each(0..whole.size + 1)
  tokens = whole[..at] + inserted + whole[at..]
  parsed = parse(tokens)

  var errors_at = List<Span>()
  parsed.root.walk((element, _) => if element is :error(span) { errors_at.push(span) })
  expect errors_at.first()?.start == at and errors_at[0].end >= at + inserted.size
  expect_sound(tokens, parsed)

  // The rest is parsed as it would be after one stray character.
  stray = whole[..at] + lexer.tokenize("$") + whole[at..]
  expect parsed.root.outline(index => tokens[index].text)
    == parse(stray).root
      .outline(index => stray[index].text)
      .replace("$", inserted.map(token => token.text).join(" "))
}
