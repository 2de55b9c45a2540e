// Recovery in a language whose pairs are ( ) and [ ].
import ./descent { ListShape, Marker }
import ./helpers { LetterParser, accept_rest, bracket_pairs, letters, only_a, panics, parsed }

// Wants an x, which = may follow, and then accepts whatever is left.
fn want_x(source: Str, resume_at: [Char] = [';']) -> Text {
  parsed(source, (edit parser) => {
    marker = parser.open(resume_at)
    parser.expect_token('x', followed_by: ['='])
    parser.abandon(marker)
    accept_rest(edit parser)
  }, pairs: bracket_pairs)
}

test "a group is skipped whole, with the wanted token and one that may follow" {
  expect want_x("(x[=])?x") == "(root <error ( x [ = ] ) ?> x) | 0..7 expected x"
}

test "a bracket in no group is like any other token" {
  expect want_x("(x") == "(root <error (> x) | 0..1 expected x"
  expect want_x("([x)]") == "(root <error ( [> x ) ]) | 0..2 expected x"
  expect want_x("((x)x") == "(root <error ( ( x )> x) | 0..4 expected x"
}

test "only the opening bracket is skipped if the group holds an ordinary resuming point" {
  expect want_x("([x]x[;])") == "(root <error ( [ x ]> x [ ; ] )) | 0..4 expected x"
  expect want_x("([x])x", [')']) == "(root <error ( [ x ]> <missing x> ) x) | 0..4 expected x"
}

test "recovery stops at an opening bracket that's wanted, may follow or is a resuming point" {
  expect want_x("?()x", ['(']) == "(root <error ?> <missing x> ( ) x) | 0..1 expected x"
  outline = parsed("?[]?()", (edit parser) => {
    parser.expect_token('x', followed_by: ['['])
    parser.expect_token('(')
    parser.expect_token(')')
  }, pairs: bracket_pairs)

  expect outline == "(root <error ?> <missing x> <error [ ] ?> ( )) | 0..4 expected x"
}

test "a token stops keeping groups from being skipped when its construct ends" {
  outline = parsed("(x(x;)x)", (edit parser) => {
    marker = parser.open(resume_at: [';'])
    parser.expect_token('x')
    parser.abandon(marker)
    parser.expect_token('x')
    parser.advance()
  }, pairs: bracket_pairs)

  expect outline == "(root <error (> x <error ( x ; )> x )) | 0..1 expected x | 2..6 expected x"
}

test "a token keeps groups from being skipped again when it's declared again" {
  outline = parsed("(x(x;)x(x;))", (edit parser) => {
    for point in [';', '!', ';'] {
      marker = parser.open(resume_at: [point])
      parser.expect_token('x')
      parser.abandon(marker)
    }

    accept_rest(edit parser)
  }, pairs: bracket_pairs)

  expect outline
    == "(root <error (> x <error ( x ; )> x <error (> x ; ) ))"
      + " | 0..1 expected x | 2..6 expected x | 7..8 expected x"
}

// Accepts some tokens, declares ; and ) as local, accepts some more, and then wants an x.
fn want_x_locally(source: Str, before: Size, after: Size) -> Text {
  parsed(source, (edit parser) => {
    start = parser.checkpoint()
    for _ in 0..before { parser.advance() }
    marker = parser.open_at(start, resume_locally_at: [';', ')'])
    for _ in 0..after { parser.advance() }
    parser.expect_token('x')
    parser.abandon(marker)
    accept_rest(edit parser)
  }, pairs: bracket_pairs)
}

test "a local resuming point is skipped with a group, and stops recovery after it" {
  expect want_x_locally("(;);x", 0, 0) == "(root <error ( ; )> <missing x> ; x) | 0..3 expected x"
}

test "a local resuming point holds in a group only if that had opened when it was declared" {
  expect want_x_locally("(;x)", 0, 1) == "(root ( <error ;> x )) | 1..2 expected x"
  expect want_x_locally("(;x)", 1, 0) == "(root ( <missing x> ; x )) | 1..1 expected x"
}

test "a local resuming point holds at a closing bracket, and after a bracket in no group" {
  expect want_x_locally("(;)x", 0, 1) == "(root ( <error ;> <missing x> ) x) | 1..2 expected x"
  expect want_x_locally("(;x", 0, 1) == "(root ( <missing x> ; x) | 1..1 expected x"
}

test "each declaration of a kind is judged separately" {
  outline = parsed("(;x);", (edit parser) => {
    outer = parser.open(resume_locally_at: [';'])
    parser.advance()
    inner = parser.open(resume_locally_at: [';'])
    parser.expect_token('x')
    parser.abandon(inner)
    parser.expect_token('x')
    parser.expect_token('x')
    parser.abandon(outer)
    parser.advance()
  }, pairs: bracket_pairs)

  expect outline
    == "(root ( <missing x> <error ;> x <error )> <missing x> ;) | 1..2 expected x | 3..4 expected x"
}

// A search of each group as far as its resuming point would take some 10^11 steps.
test "nested groups take linear time, even if the resuming point in them keeps changing" {
  tokens = letters("[x".repeat(300_000) + ";!" + "]".repeat(300_000))
  var parser = LetterParser.new(tokens, pairs: bracket_pairs)
  for level in 0..300_000 {
    marker = parser.open(resume_at: [if level % 2 == 0 { ';' } else { '!' }])
    parser.expect_token('x')
    parser.abandon(marker)
  }

  expect parser.position() == 600_000
}

// Going through every open construct for each group would take some 10^11 steps.
test "groups side by side take linear time, even if each is deeper in the grammar than the last" {
  tokens = letters("[;]".repeat(300_000))
  var parser = LetterParser.new(tokens, depth_limit: 300_000, pairs: bracket_pairs)
  var markers = List<Marker>()
  for _ in 0..300_000 {
    markers.push(parser.open(resume_at: [';']))
    parser.expect_token(';')
    parser.expect_token(']')
  }

  while markers.pop() is some(marker) { parser.abandon(marker) }
  markers.drop_empty()
  expect parser.finish("root").diagnostics.size == 300_000
}

const items = ListShape<Char> { description: "an item", starts: ['a', '('], until: [] }

test "a list skips a group that holds an item, and one that its item function leaves" {
  source = each("[a]a", "(a)a")
  expect parsed(source, (edit parser) => parser.list(items, only_a), pairs: bracket_pairs)
    == "(root <error {source[..1]} a {source[2..3]}> a) | 0..3 expected an item"
}

const local_items = ListShape<Char> {
  ..items,
  until: ['.'],
  separator: ',',
  resumes_locally: true,
  resume_at: ['!'],
}

// An item is "a" or "(a", so it leaves the list inside any group that it opens.
fn open_item(edit parser: LetterParser) {
  _ = parser.eat('(')
  parser.expect_token('a')
}

fn local_list(source: Str) -> Text {
  parsed(source, (edit parser) => {
    parser.list(local_items, open_item)
    accept_rest(edit parser)
  }, pairs: bracket_pairs)
}

test "a list's local separator and ending are skipped with a group" {
  expect local_list("a[,.],a.") == "(root a <error [ , . ]> , a .) | 1..5 expected ,"
}

test "a list's local separator and ending don't hold for an item that's inside a group" {
  expect local_list("(,.a.)") == "(root ( <error , .> a . )) | 1..3 expected a"
}

test "a list heeds its local separator and ending inside a group that isn't skipped whole" {
  expect local_list("(a,a?.)") == "(root ( a , a <error ?> . )) | 4..5 expected ,"
  expect local_list("a[,a!]") == "(root a <error [> , a ! ]) | 1..2 expected ,"
}

test "brackets that are skipped don't count towards the depth limit" {
  outline = parsed("[[[a]]]a", (edit parser) => parser.list(items, only_a), 1, bracket_pairs)
  expect outline == "(root <error [ [ [ a ] ] ]> a) | 0..7 expected an item"
}

test "using a kind twice in the pairs is a bug in the grammar, on any input" {
  source = each("", "a", "(a)")
  expect not panics(source, only_a, bracket_pairs)
  expect panics(source, only_a, [('|', '|')])
  expect panics(
    source,
    only_a,
    bracket_pairs + [each(('(', '>'), (')', '>'), ('<', '('), ('<', ']'), ('[', ']'))],
  )
}
