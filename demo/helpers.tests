// What the tests of the demo's grammar share.
import descent { Diagnostic, Node, Parsed, Span }
import ./grammar { Syntax, parse }
import ./lexer { Kind, Token }

pub fn outline(source: Str) -> Text {
  tokens = lexer.tokenize(source)
  parse(tokens).root.outline(index => tokens[index].text)
}

// Writes each diagnostic's span and message. Tokens are counted from the one at `from`.
pub fn shown(diagnostics: [Diagnostic<Kind>], from: Size = 0) -> List<Text> {
  diagnostics.map(each => "{each.span.start - from}..{each.span.end - from}: {each.problem}")
}

// Shows the source's diagnostics, and also checks that its parse is sound.
pub fn errors(source: Str) -> List<Text> {
  tokens = lexer.tokenize(source)
  parsed = parse(tokens)
  expect_sound(tokens, parsed)
  shown(parsed.diagnostics)
}

fn is_call_of_number(node: Node<Kind, Syntax>, tokens: [Token]) -> Bool {
  node.kind == :call and node.children[0] is :token(callee) and tokens[callee].kind == :number
}

// Checks what has to hold of any parse, from the tree alone.
pub fn expect_sound(tokens: [Token], parsed: Parsed<Kind, Syntax>) {
  var seen = List<Size>(), accepted = Set<Size>(), faults = List<Span>()
  var number_calls = List<Span>()
  parsed.root.walk((element, _) => match element {
    :token(index) => {
      seen.push(index)
      accepted.add(index)
    }
    :missing(_) => faults.push(element.span())
    :error(span) => {
      faults.push(span)
      for index in span.start..span.end {
        // The file's list declares these, so they're never skipped.
        expect tokens[index].kind is not :let_keyword | :if_keyword
        seen.push(index)
      }
    }
    :node(node) => if is_call_of_number(node, tokens) { number_calls.push(node.span) }
  })

  expect seen == List.filled_by(tokens.size, index => index)
  spans = parsed.diagnostics.map(diagnostic => diagnostic.span)
  for i in 1..spans.size {
    expect spans[i - 1].end <= spans[i].start and spans[i - 1].start < spans[i].start

    // Two of the kit's errors never touch, since the second would be a follow-on error.
    if spans[i - 1].end == spans[i].start {
      expect parsed.diagnostics[i - 1..=i].any(each => each.problem is :custom(_))
    }
  }

  expect faults.all(fault => spans.any(span => span.start <= fault.start and fault.end <= span.end))
  expect number_calls.all(call => spans.any(span => span.start <= call.end <= span.end))
  for diagnostic in parsed.diagnostics {
    start = diagnostic.span.start
    if diagnostic.problem is :too_deep(_) {
      expect accepted.has(start)
    } else if diagnostic.problem is :custom(_) {
      // It starts at the number, where an earlier error ends, or a token past an empty one.
      is_cut = spans.any(span => start == span.end + Int(span.start == span.end))
      expect number_calls.any(call => {
        call.start <= start <= call.end <= diagnostic.span.end and (start == call.start or is_cut)
      })
    } else {
      expect faults.any(fault => fault.start == start)
    }
  }
}

pub fn tokens_of(kinds: [Kind]) -> List<Token> {
  kinds.map(kind => Token { kind, text: "", offset: 0 })
}

// Correct programs, for tests to generate.
pub type Value = number | negated(Value) | sum(Value, Value) | call(List<Value>)

pub type Statement =
  | define(Value)
  | evaluate(Value)
  | choose(Value, List<Statement>, List<Statement>)

pub fn value_source(value: Value) -> Text {
  match value {
    :number => "1"
    :negated(inner) => "-({value_source(inner)})"
    :sum(left, right) => "{value_source(left)} + {value_source(right)}"
    :call(values) => "f({values.map(value_source).join(", ")})"
  }
}

pub fn program_source(statements: [Statement]) -> Text {
  statements
    .map(each => match each {
      :define(value) => "let x = {value_source(value)};"
      :evaluate(value) => "{value_source(value)};"
      :choose(value, yes, no) => {
        "if {value_source(value)} \{ {program_source(yes)} } else \{ {program_source(no)} }"
      }
    })
    .join("\n")
}
