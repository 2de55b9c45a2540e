// Correct programs, single mistakes, and what has to hold of any input. The other tests of this
// grammar are beside this file, by subject.
import descent { Span }
import ./helpers { Statement, errors, expect_sound, outline, program_source, shown, tokens_of }
import ./lexer

test "operators group by precedence, and then to the left" {
  expect outline("1 - 2 - -f(3) * 4;")
    == "(file (expression_statement (binary (binary 1 - 2) - "
      + "(binary (negation - (call f (arguments ( 3 )))) * 4)) ;))"
}

test "a correct program has no errors" (program: List<Statement>) {
  tokens = lexer.tokenize(program_source(program))
  parsed = parse(tokens)
  expect parsed.diagnostics.is_empty() and parsed.root.children.size == program.size
  expect_sound(tokens, parsed)
}

test errors {
  "let = 1;"             => ["1..1: expected identifier"]
  "let x 1;"             => ["2..2: expected '='"]
  "let x = 1 f();"       => ["4..4: expected ';'"]
  "let"                  => ["1..1: expected identifier"]
  "f(((1"                => ["5..5: expected ')'"]
  "f(1 2);"              => ["3..3: expected ','"]
  "1 + é € 2;"           => ["2..4: expected an expression"]
  `if { f(); }`          => ["1..1: expected an expression"]
  `if a { f( } else { }` => ["5..5: expected ')'"]
  `if a { f(); else { }` => ["7..7: expected '}'"]
  `} f(); )`             => ["0..1: expected a statement", "5..6: expected a statement"]
}

test "any tokens make a sound tree" (kinds: List<Kind>) {
  tokens = tokens_of(kinds)
  expect_sound(tokens, parse(tokens))
}

test "every sequence of three tokens makes a sound tree" {
  for first in Kind.all {
    for second in Kind.all {
      for third in Kind.all {
        tokens = tokens_of([first, second, third])
        expect_sound(tokens, parse(tokens))
      }
    }
  }
}

test "a program that's cut short has at most one error, at its end" (
  program: List<Statement>,
  cut: u16,
) {
  whole = lexer.tokenize(program_source(program))
  tokens = whole[..Int(cut) % (whole.size + 1)]
  parsed = parse(tokens)
  expect parsed.diagnostics.all(each => each.span == Span { start: tokens.size, end: tokens.size })
  expect_sound(tokens, parsed)
}

test "a stray character is reported where it stands" {
  whole = lexer.tokenize(`let x = f(1, -y) * 2; if x { g(); } else { (x); }`)
  at = each(0..whole.size + 1)
  var tokens = copy whole
  tokens.insert(at, Token { kind: :unknown, text: "$", offset: 0 })
  parsed = parse(tokens)
  expect parsed.diagnostics.first()?.span.start == at
  expect_sound(tokens, parsed)
}

// This is here, and not in brackets.tests, since it uses the grammar's private rules.
test "a comma that's left ordinary stops recovery inside a group" {
  tokens = lexer.tokenize("f(a, [b, c], d);")
  var parser = Parser.new(tokens, pairs: pairs)
  parser.advance()
  parser.advance()
  parser.list(ListShape { ..argument_list, resumes_locally: false }, expression)
  parser.advance()
  parser.advance()
  parsed = parser.finish(:file)

  expect parsed.root.outline(index => tokens[index].text)
    == "(file f ( a , <error [> b , c <error ]> , d ) ;)"
  expect shown(parsed.diagnostics) == ["4..5: expected an argument", "8..9: expected ','"]
}
