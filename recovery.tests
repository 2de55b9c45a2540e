import ./helpers { LetterParser, parsed }

fn assignment(edit parser: LetterParser) {
  parser.expect_token('x', followed_by: ['='])
  parser.expect_token('=', followed_by: ['0', '1'])
  if parser.expect_start(['0', '1'], "a bit", followed_by: [';']) { parser.advance() }
  parser.expect_token(';')
}

test "a token is recorded as missing if what follows it is next" {
  expect parsed("x=1;", assignment) == "(root x = 1 ;)"
  expect parsed("x1;", assignment) == "(root x <missing => 1 ;) | 1..1 expected ="
  expect parsed("x=;", assignment) == "(root x = <missing a bit> ;) | 2..2 expected a bit"
}

test "unexpected tokens are gathered, and the wanted one is then accepted" {
  expect parsed("x??=1;", assignment) == "(root x <error ? ?> = 1 ;) | 1..3 expected ="
  expect parsed("x=?1;", assignment) == "(root x = <error ?> 1 ;) | 2..3 expected a bit"
}

test "a wrong token is one error" {
  expect parsed("x?1;", assignment) == "(root x <error ?> <missing => 1 ;) | 1..2 expected ="
}

test "only the first error at a position is reported" {
  expect parsed("x", assignment)
    == "(root x <missing => <missing a bit> <missing ;>) | 1..1 expected ="
}

test "errors are reported again once a token has been accepted" {
  expect parsed("=;", assignment)
    == "(root <missing x> = <missing a bit> ;) | 0..0 expected x | 1..1 expected a bit"
}

// Parses "{(x)}", where the braces resume at } and the parentheses at ).
fn nested(edit parser: LetterParser) {
  outer = parser.open(resume_at: ['}'])
  parser.expect_token('{')
  inner = parser.open(resume_at: [')'])
  parser.expect_token('(')
  parser.expect_token('x')
  parser.expect_token(')')
  parser.close(inner, "inner")
  parser.expect_token('}')
  parser.close(outer, "outer")
}

test "recovery stops at the innermost construct's resuming point" {
  expect parsed(`{(?)}`, nested)
    == `(root (outer { (inner ( <error ?> <missing x> )) })) | 2..3 expected x`
}

test "recovery stops at an outer construct's resuming point, even if the wanted token is beyond" {
  expect parsed(`{(}x)`, nested)
    == `(root (outer { (inner ( <missing x> <missing )>) }) <error x )>)`
      + " | 2..2 expected x | 3..5 expected the end of the input"
}

test "a resuming point ends with its construct" {
  expect parsed(`{(x))}`, nested) == `(root (outer { (inner ( x )) <error )> })) | 4..5 expected }`
}

test "a resuming point that two constructs declare lasts as long as the outer one" {
  outline = parsed("?;x", (edit parser) => {
    outer = parser.open(resume_at: [';'])
    parser.abandon(parser.open(resume_at: ['?', ';']))
    parser.expect_token('x')
    parser.expect_token(';')
    parser.abandon(outer)
    parser.expect_token('x')
  })

  expect outline == "(root <error ?> <missing x> ; x) | 0..1 expected x"
}
