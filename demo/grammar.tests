import descent { Diagnostic, Node, Span }
import ./lexer

fn outline(source: Str) -> Text {
  tokens = lexer.tokenize(source)
  parse(tokens).root.outline(index => tokens[index].text)
}

// Writes each diagnostic's span and message. Tokens are counted from the one at `from`.
fn shown(diagnostics: [Diagnostic<Kind>], from: Size = 0) -> List<Text> {
  diagnostics.map(each => "{each.span.start - from}..{each.span.end - from}: {each.problem}")
}

// Shows the source's diagnostics, and also checks that its parse is sound.
fn errors(source: Str) -> List<Text> {
  tokens = lexer.tokenize(source)
  parsed = parse(tokens)
  expect_sound(tokens, parsed)
  shown(parsed.diagnostics)
}

test "operators group by precedence, and then to the left" {
  expect outline("1 - 2 - -f(3) * 4;")
    == "(file (expression_statement (binary (binary 1 - 2) - "
      + "(binary (negation - (call f (arguments ( 3 )))) * 4)) ;))"
}

test "a half-typed statement leaves the next one whole" {
  expect outline("let x = f(1, let y = 2;")
    == "(file (let_statement let x = (call f (arguments ( 1 , <missing an argument> <missing ')'>))"
      + " <missing ';'>) (let_statement let y = 2 ;))"
}

test errors {
  "let = 1;"             => ["1..1: expected identifier"]
  "let x 1;"             => ["2..2: expected '='"]
  "let x = 1 f();"       => ["4..4: expected ';'"]
  "let"                  => ["1..1: expected identifier"]
  "f(((1"                => ["5..5: expected ')'"]
  "f(1 2);"              => ["3..3: expected ','"]
  "1 + é € 2;"           => ["2..4: expected an expression"]
  `if { f(); }`          => ["1..1: expected an expression"]
  `if a { f( } else { }` => ["5..5: expected ')'"]
  `if a { f(); else { }` => ["7..7: expected '}'"]
  `} f(); )`             => ["0..1: expected a statement", "5..6: expected a statement"]
}

fn is_call_of_number(node: Node<Kind, Syntax>, tokens: [Token]) -> Bool {
  node.kind == :call and node.children[0] is :token(callee) and tokens[callee].kind == :number
}

// Checks what has to hold of any parse, from the tree alone.
fn expect_sound(tokens: [Token], parsed: Parsed<Kind, Syntax>) {
  var seen = List<Size>(), accepted = Set<Size>(), faults = List<Span>()
  var number_calls = List<Span>()
  parsed.root.walk((element, _) => match element {
    :token(index) => {
      seen.push(index)
      accepted.add(index)
    }
    :missing(_) => faults.push(element.span())
    :error(span) => {
      faults.push(span)
      for index in span.start..span.end {
        // The file's list declares these, so they're never skipped.
        expect tokens[index].kind is not :let_keyword | :if_keyword
        seen.push(index)
      }
    }
    :node(node) => if is_call_of_number(node, tokens) { number_calls.push(node.span) }
  })

  expect seen == List.filled_by(tokens.size, index => index)
  spans = parsed.diagnostics.map(diagnostic => diagnostic.span)
  for i in 1..spans.size {
    expect spans[i - 1].end <= spans[i].start and spans[i - 1].start < spans[i].start

    // Two of the kit's errors never touch, since the second would be a follow-on error.
    if spans[i - 1].end == spans[i].start {
      expect parsed.diagnostics[i - 1..=i].any(each => each.problem is :custom(_))
    }
  }

  expect faults.all(fault => spans.any(span => span.start <= fault.start and fault.end <= span.end))
  expect number_calls.all(call => spans.any(span => span.start <= call.end <= span.end))
  for diagnostic in parsed.diagnostics {
    start = diagnostic.span.start
    if diagnostic.problem is :too_deep(_) {
      expect accepted.has(start)
    } else if diagnostic.problem is :custom(_) {
      // It starts at the number, where an earlier error ends, or a token past an empty one.
      is_cut = spans.any(span => start == span.end + Int(span.start == span.end))
      expect number_calls.any(call => {
        call.start <= start <= call.end <= diagnostic.span.end and (start == call.start or is_cut)
      })
    } else {
      expect faults.any(fault => fault.start == start)
    }
  }
}

fn tokens_of(kinds: [Kind]) -> List<Token> {
  kinds.map(kind => Token { kind, text: "", offset: 0 })
}

test "any tokens make a sound tree" (kinds: List<Kind>) {
  tokens = tokens_of(kinds)
  expect_sound(tokens, parse(tokens))
}

// Each block opens a marker and a list, so 500 of them reach the default limit.
test "the brace that goes past the depth limit is where the error starts" {
  expect errors(`{`.repeat(500)) == [`500..500: expected '}'`]
  expect errors(`{`.repeat(501)) == ["500..501: nested more than 1000 levels deep"]
}

test "every sequence of three tokens makes a sound tree" {
  for first in Kind.all {
    for second in Kind.all {
      for third in Kind.all {
        tokens = tokens_of([first, second, third])
        expect_sound(tokens, parse(tokens))
      }
    }
  }
}

type Value = number | negated(Value) | sum(Value, Value) | call(List<Value>)
type Statement = define(Value) | evaluate(Value) | choose(Value, List<Statement>, List<Statement>)

fn value_source(value: Value) -> Text {
  match value {
    :number => "1"
    :negated(inner) => "-({value_source(inner)})"
    :sum(left, right) => "{value_source(left)} + {value_source(right)}"
    :call(values) => "f({values.map(value_source).join(", ")})"
  }
}

fn program_source(statements: [Statement]) -> Text {
  statements
    .map(each => match each {
      :define(value) => "let x = {value_source(value)};"
      :evaluate(value) => "{value_source(value)};"
      :choose(value, yes, no) => {
        "if {value_source(value)} \{ {program_source(yes)} } else \{ {program_source(no)} }"
      }
    })
    .join("\n")
}

test "a correct program has no errors" (program: List<Statement>) {
  tokens = lexer.tokenize(program_source(program))
  parsed = parse(tokens)
  expect parsed.diagnostics.is_empty() and parsed.root.children.size == program.size
  expect_sound(tokens, parsed)
}

test "a program that's cut short has at most one error, at its end" (
  program: List<Statement>,
  cut: u16,
) {
  whole = lexer.tokenize(program_source(program))
  tokens = whole[..Int(cut) % (whole.size + 1)]
  parsed = parse(tokens)
  expect parsed.diagnostics.all(each => each.span == Span { start: tokens.size, end: tokens.size })
  expect_sound(tokens, parsed)
}

test "a stray character is reported where it stands" {
  whole = lexer.tokenize(`let x = f(1, -y) * 2; if x { g(); } else { (x); }`)
  at = each(0..whole.size + 1)
  var tokens = copy whole
  tokens.insert(at, Token { kind: :unknown, text: "$", offset: 0 })
  parsed = parse(tokens)
  expect parsed.diagnostics.first()?.span.start == at
  expect_sound(tokens, parsed)
}

fn call_statement(arguments_text: Str) -> Text {
  "(expression_statement (call f (arguments {arguments_text})) ;)"
}

test "a group in place of an argument is one error, with the comma in it" {
  source = "f(a, [b, c], d);"
  expect errors(source) == ["4..9: expected an argument"]
  expect outline(source)
    == "(file {call_statement("( a , <error [ b , c ]> <missing an argument> , d )")})"
}

test "a comma that's left ordinary stops recovery inside a group" {
  tokens = lexer.tokenize("f(a, [b, c], d);")
  var parser = Parser.new(tokens, pairs: pairs)
  parser.advance()
  parser.advance()
  parser.list(ListShape { ..argument_list, resumes_locally: false }, expression)
  parser.advance()
  parser.advance()
  parsed = parser.finish(:file)

  expect parsed.root.outline(index => tokens[index].text)
    == "(file f ( a , <error [> b , c <error ]> , d ) ;)"
  expect shown(parsed.diagnostics) == ["4..5: expected an argument", "8..9: expected ','"]
}

test "a call doesn't resume at a comma that isn't its own" {
  source = `if x { f((b, c), d); } e;`
  call = call_statement("( (group ( b <error , c> )) , d )")
  expect errors(source) == ["7..9: expected ')'"]
  expect outline(source)
    == "(file (if_statement if x (block \{ {call} })) (expression_statement e ;))"
}

test "a block in place of an expression is skipped whole" {
  source = `let x = { a; b; }; y;`
  expect errors(source) == ["3..9: expected an expression"]
  expect outline(source)
    == `(file (let_statement let x = <error { a ; b ; }> <missing an expression> ;)`
      + " (expression_statement y ;))"
}

test "a group that begins an expression isn't skipped" {
  source = "let x = $ (a); y;"
  expect errors(source) == ["3..4: expected an expression"]
  expect outline(source)
    == "(file (let_statement let x = <error $> (group ( a )) ;) (expression_statement y ;))"
}

test "a semicolon between a call's brackets doesn't end the statement" {
  source = "f(a; b); c;"
  expect errors(source) == ["3..4: expected ','"]
  expect outline(source)
    == "(file {call_statement("( a <error ;> <missing ','> b )")} (expression_statement c ;))"
}

test "a semicolon after a bracket that's never closed ends the statement" {
  source = "f(a; g(b);"
  expect errors(source) == ["3..3: expected ')'"]
  expect outline(source)
    == "(file {call_statement("( a <missing ')'>")}"
      + " (expression_statement (call g (arguments ( b ))) ;))"
}

test "a group that holds a keyword isn't skipped, though one inside it is" {
  source = "[a; [b] let y = 1; ] z;"
  expect errors(source) == ["0..1", "3..6", "11..12"].map(span => "{span}: expected a statement")
  expect outline(source)
    == "(file <error [> (expression_statement a ;) <error [ b ]> (let_statement let y = 1 ;)"
      + " <error ]> (expression_statement z ;))"
}

test "brackets that cross make no group" {
  source = "f([a, (b]), c);"
  expect errors(source) == ["2..3: expected an argument", "7..8: expected ')'"]
  expect outline(source)
    == "(file {call_statement("( <error [> a , (group ( b <error ]> )) , c )")})"
}

test "blocks beyond the depth limit are one error, and a later mistake is still reported" {
  source = `{ a; `.repeat(600) + `b; } `.repeat(600) + "let y = ;"
  expect errors(source)
    == ["1498..2102: nested more than 1000 levels deep", "3603..3603: expected an expression"]
}

test "deeply nested groups are one error node" {
  tokens = lexer.tokenize("[".repeat(500_000) + "a" + "]".repeat(500_000))
  parsed = parse(tokens)
  expect parsed.root.children == [:error(Span { start: 0, end: 1_000_001 })]
  expect shown(parsed.diagnostics) == ["0..1000001: expected a statement"]
}

test "deeply nested groups around a keyword are skipped as far as that" {
  tokens = lexer.tokenize("[".repeat(500_000) + "let" + "]".repeat(500_000))
  parsed = parse(tokens)
  expect parsed.root.children is [:error(span), :node(node)]
    and span == Span { start: 0, end: 500_000 }
    and node.kind == :let_statement
  expect shown(parsed.diagnostics)
    == ["0..500000: expected a statement", "500001..1000001: expected identifier"]
}

// This doesn't depend on how recovery works: junk in brackets mustn't harm what's around it.
test "a group of junk with no keyword does no more harm than a stray character" (
  junk: List<Value>,
) {
  whole = lexer.tokenize(`let x = f(1, -y) * 2; if x { g(); } else { (x); }`)
  inside = junk.map(value => "{value_source(value)}, \{ a; } else [;] =").join(";")
  group = "[{inside}]"
  inserted = lexer.tokenize(group)
  at = each(0..whole.size + 1)
  tokens = whole[..at] + inserted + whole[at..]
  parsed = parse(tokens)

  var errors_at = List<Span>()
  parsed.root.walk((element, _) => if element is :error(span) { errors_at.push(span) })
  expect errors_at.first()?.start == at and errors_at[0].end >= at + inserted.size
  expect_sound(tokens, parsed)

  // The rest is parsed as it would be after one stray character.
  stray = whole[..at] + lexer.tokenize("$") + whole[at..]
  expect parsed.root.outline(index => tokens[index].text)
    == parse(stray).root
      .outline(index => stray[index].text)
      .replace("$", inserted.map(token => token.text).join(" "))
}

const number_called = "a number can't be called"

test "a call of a number is reported from the number to the end of its arguments" {
  expect errors("1(2, 3);") == ["0..6: {number_called}"]
  expect outline("1(2, 3);") == outline("f(2, 3);").replace("call f", "call 1")
}

test "only the call whose callee is the number itself is reported" {
  expect errors("let x = -7(a)(b) + 8();") == ["4..8: {number_called}", "12..15: {number_called}"]
}

test "any other callee is allowed" { expect errors("(1)(2); f(1)(2); 1 * (2);").is_empty() }

test "a call of a number is reported in order among other errors" {
  expect errors("let = 5; f(1(2), b); g(;")
    == ["1..1: expected identifier", "6..10: {number_called}", "16..16: expected ')'"]
}

test "a call of a number shares no position with another error" {
  expect errors("1(2 3);") == ["3..3: expected ','", "4..5: {number_called}"]
  expect errors("1(2(3));") == ["2..6: {number_called}", "6..7: {number_called}"]
  expect errors("$ 1(2);") == ["0..1: expected a statement", "1..5: {number_called}"]
  expect errors("a 1(2);") == ["1..1: expected ';'", "2..5: {number_called}"]
  expect errors("1(2") == ["3..3: expected ')'"]
}

test "a mistake just after a call of a number gets its own error" {
  expect errors("1(2) let y = 1;") == ["0..4: {number_called}", "4..4: expected ';'"]
  expect errors("1(2) $;") == ["0..4: {number_called}", "4..5: expected ';'"]
}

test "a call of a number isn't reported just after another error" {
  expect errors("1(2;") == ["3..3: expected ')'"]
}

test "each of many calls of a number is reported" {
  diagnostics = parse(lexer.tokenize("1(2); ".repeat(200_000))).diagnostics
  expect diagnostics.size == 200_000
  expect diagnostics.all(each => each.problem == :custom(number_called))
  expect diagnostics.last()?.span == Span { start: 999_995, end: 999_999 }
}

// Tokens of any kind would seldom make a call of a number.
table Fragment | source: Str {
  call         | "1("
  number       | "1"
  close        | ")"
  comma        | ","
  semicolon    | ";"
  stray        | "$"
}

test "calls of numbers, however broken, have the tree of calls of names" (
  fragments: List<Fragment>,
) {
  source = fragments.map(fragment => fragment.source).join(" ")
  expect outline(source).replace("1", "x") == outline(source.replace("1", "x"))

  tokens = lexer.tokenize(source)
  expect_sound(tokens, parse(tokens))
}

test "an if or an else with no block costs one statement" {
  expect errors("if a g(b); g(b); h(c d);") == [`2..6: expected '{'`, "15..15: expected ','"]
  expect errors(`if a { b; } else g(b); h(c d);`) == [`7..11: expected '{'`, "15..15: expected ','"]

  parsed = parse(lexer.tokenize("if a\n" + "g(b);\n".repeat(1000) + "h(c d);"))
  expect parsed.root.children.size == 1001 and parsed.diagnostics.size == 2
}

test "the statement in place of a block ends at its semicolon, and an else can follow it" {
  expect outline(`if a g(b); else { }`)
    == `(file (if_statement if a (block <error g ( b )> <missing '{'> ;) else (block { })))`
}

test "a parenthesis that's never closed in a condition ends at a semicolon" {
  expect errors("if (a g(b); h(c d);") == ["3..7: expected ')'", "11..11: expected ','"]
  expect errors("if f(a; h(c d);") == ["4..4: expected ')'", "8..8: expected ','"]
  expect errors(`if f(a; b) { c; }`) == ["4..5: expected ','"]
}

test "a block is still found after junk that has no semicolon, or has one in a group" {
  expect errors(`if a = b { c; }`) == [`2..4: expected '{'`]
  expect outline(`if a = b { c; }`)
    == `(file (if_statement if a (block <error = b> { (expression_statement c ;) })))`
  expect outline(`if a [;] { c; }`)
    == `(file (if_statement if a (block <error [ ; ]> { (expression_statement c ;) })))`
}

test "the search for a block stops at the brace that closes an enclosing one" {
  source = `{ if a } b;`
  expect errors(source) == [`3..3: expected '{'`]
  expect outline(source)
    == `(file (block { (if_statement if a (block <missing '{'>)) }) (expression_statement b ;))`
}

test "a call of a number, a missing block and a mistake below them each get an error" {
  expect errors("if 1(2) b; c d;")
    == ["1..5: {number_called}", `5..6: expected '{'`, "8..8: expected ';'"]
}

test "an unclosed bracket and a stray one below it make a group" {
  (paired, unclosed) = ("f(a; g(b); h(c));", "f(a; g(b); h(c);")
  expect errors(paired) == ["3..4: expected ','", "8..9: expected ','"]
  expect parse(lexer.tokenize(paired)).root.children.size == 1
  expect errors(unclosed) == ["3..3: expected ')'"]
  expect parse(lexer.tokenize(unclosed)).root.children.size == 3
}

test "correct statements below hundreds of unclosed blocks can be too deep" {
  source = `{`.repeat(496) + `g(b); if 1 { } else { if 1 { let x = 1; } else { } } h(c d);`
  expect errors(source).first() == "510..515: nested more than 1000 levels deep"
}

// The statement after the broken source may be lost. The rest is parsed as it would be on its own.
fn expect_one_statement_lost(broken: [Token], rest_source: Str) {
  rest = lexer.tokenize(rest_source)
  tokens = broken + lexer.tokenize("g(b);") + rest

  // Enough unclosed blocks put correct statements past the depth limit, which has rules of its own.
  (whole, alone) = (parse(tokens, Size.max_items()), parse(rest, Size.max_items()))
  statements = outline(rest_source).trim_prefix("(file").trim_suffix(")")
  expect whole.root.outline(index => tokens[index].text).contains(statements)

  // An unclosed block has its error at the very end.
  from = tokens.size - rest.size
  expect shown(whole.diagnostics.filter(each => from <= each.span.start < tokens.size), from)
    == shown(alone.diagnostics)
}

test "whatever is typed above correct statements costs one of them at most" (
  broken: List<Kind>,
  rest: List<Statement>,
) {
  expect_one_statement_lost(tokens_of(broken), "{program_source(rest)} h(c d);")
}

test "a statement that's half typed costs one statement below it at most" {
  whole = lexer.tokenize(`if (x + f(1, -y)) { let z = (2); } else if g() { h(); } else { }`)
  typed = whole[..each(0..whole.size + 1)]
  expect_one_statement_lost(typed, each("k(e); h(c d);", "$ k(e);", "; k(e);"))
}
