import ./helpers { LetterParser, accept_rest, only_a, parsed, sources_up_to }

const plain = ListShape<Char> { description: "an item", starts: ['a', 'b'], until: [')'] }
const commas = ListShape<Char> { ..plain, separator: ',' }

// An item is "a" or "b!".
fn item(edit parser: LetterParser) {
  if parser.eat('b') { parser.expect_token('!') } else { parser.advance() }
}

// Parses a list, inside a construct that resumes at a semicolon, and accepts whatever follows it.
fn list_of(source: Str, shape: ListShape<Char>, parse_item: fn(edit LetterParser)) -> Text {
  parsed(source, (edit parser) => {
    marker = parser.open(resume_at: [';'])
    parser.list(shape, parse_item)
    parser.close(marker, "list")
    accept_rest(edit parser)
  })
}

fn comma_list(source: Str) -> Text { list_of(source, commas, item) }

test comma_list {
  ""       => "(root (list))"
  "a,b!)a" => "(root (list a , b !) ) a)"
  "a;a"    => "(root (list a) ; a)"
  "aa"     => "(root (list a <missing ,> a)) | 1..1 expected ,"
  "a,,a"   => "(root (list a , <missing an item> , a)) | 2..2 expected an item"
  ",a"     => "(root (list <missing an item> , a)) | 0..0 expected an item"
  "a,)"    => "(root (list a , <missing an item>) )) | 2..2 expected an item"
  "a??,a"  => "(root (list a <error ? ?> , a)) | 1..3 expected ,"
  "a,?a"   => "(root (list a , <error ?> a)) | 2..3 expected an item"
  "a?a"    => "(root (list a <error ?> <missing ,> a)) | 1..2 expected ,"
  "?;a"    => "(root (list <error ?>) ; a) | 0..1 expected an item"
  "b,a"    => "(root (list b <missing !> , a)) | 1..1 expected !"
  "b)!"    => "(root (list b <missing !>) ) !) | 1..1 expected !"
}

test "a list without separators skips to the next item" {
  expect list_of("a,?aa)", plain, item)
    == "(root (list a <error , ?> a a) )) | 1..3 expected an item"
}

test "a trailing separator can be allowed, but not a lone one" {
  shape = ListShape { ..commas, allows_trailing_separator: true }
  expect list_of("a,)", shape, item) == "(root (list a ,) ))"
  expect list_of(",)", shape, item) == "(root (list <missing an item> ,) )) | 0..0 expected an item"
}

test "a list can need an item" {
  shape = ListShape { ..commas, allows_empty: false }
  expect list_of("a", shape, item) == "(root (list a))"
  expect list_of(")", shape, item) == "(root (list <missing an item>) )) | 0..0 expected an item"
}

test "a broken item doesn't swallow the next, if its start is a resuming point" {
  expect list_of("ba", plain, item) == "(root (list b <error a> <missing !>)) | 1..2 expected !"
  expect list_of("ba", ListShape { ..plain, resume_at: ['a'] }, item)
    == "(root (list b <missing !> a)) | 1..1 expected !"
}

// A statement is "a=1", or "d" and then the names that it declares, with nothing to end them.
fn statements(edit parser: LetterParser) {
  shape = ListShape<Char> { ..plain, starts: ['a', 'd'], resume_at: ['a', 'd'] }
  parser.list(shape, (edit inner) => {
    marker = inner.open()
    if inner.eat('d') {
      inner.list(commas, item)
    } else {
      for kind in ['a', '=', '1'] { inner.expect_token(kind) }
    }

    inner.close(marker, "statement")
  })
}

test "a list doesn't make up a separator to take the start of the next statement" {
  expect parsed("da,aa=1", statements) == "(root (statement d a , a) (statement a = 1))"
}

test "a list makes up a separator before a token in its own resume_at" {
  shape = ListShape { ..commas, starts: ['a', ';'] }
  expect list_of("a;", shape, item) == "(root (list a) ;)"
  expect list_of("a;", ListShape { ..shape, resume_at: [';'] }, item)
    == "(root (list a <missing ,> ;)) | 1..1 expected ,"
}

test "a token that ends the list doesn't begin an item" {
  expect list_of("ab!", ListShape { ..plain, until: ['b'] }, item) == "(root (list a) b !)"
}

test "each of several tokens ends the list, even one that could begin an item or separate two" {
  shape = ListShape { ..commas, until: [')', 'b', ','] }
  end = each(")", "b", ",")
  expect list_of("a{end}a", shape, item) == "(root (list a) {end} a)"
}

test "a token that the item function leaves is skipped" {
  expect list_of("b?ab", plain, only_a)
    == "(root (list <error b ?> a <error b>)) | 0..2 expected an item | 3..4 expected an item"
}

test "a resuming point that the item function leaves stops the list" {
  expect list_of("a;a", ListShape { ..plain, starts: ['a', ';'] }, only_a) == "(root (list a) ; a)"
}

test "items can be empty, if the separator is among their starts" {
  shape = ListShape { ..commas, starts: ['a', ','] }
  expect list_of(",a,,a", shape, only_a) == "(root (list , a , , a))"
}

test "a short list has no error exactly if it's written correctly" {
  shape = ListShape {
    ..plain,
    separator: each(some(','), none),
    allows_empty: each(true, false),
    allows_trailing_separator: each(true, false),
  }

  var correct = Set<Text>()
  if shape.allows_empty { correct.add("") }
  for count in 1..=5 {
    items = List<Text>.filled(count, "a")
    if shape.separator is none {
      correct.add(items.join(""))
    } else {
      correct.add(items.join(","))
      if shape.allows_trailing_separator { correct.add(items.join(",") + ",") }
    }
  }

  for source in sources_up_to(5, "a,?);") {
    body = source[..source.find_in(ascii_set(");")) else source.size]
    outline = list_of(source, shape, item)
    expect outline.contains("|") != correct.has(body)
    expect outline.contains("<") != correct.has(body)
  }
}

// This writes correct input from the shape, and so doesn't depend on how a list reads it.
test "a correct list ends with no error at any resuming point that can't continue it" {
  shape = ListShape {
    ..plain,
    separator: each(some(','), none),
    allows_empty: each(true, false),
    allows_trailing_separator: each(true, false),
  }

  separator = if shape.separator is none { "" } else { "," }
  var bodies = [1, 2, 3].map(count => List<Text>.filled(count, "a").join(separator))
  if shape.allows_trailing_separator { bodies += bodies.map(body => body + separator) }
  if shape.allows_empty { bodies.push("") }

  for body in bodies {
    continuations = if separator == "," and body.ends_with("a") { "," } else { "ab{separator}" }
    for follower in "ab,);".chars {
      if continuations.chars.has(follower) { continue }
      outline = parsed("{body}{follower}", (edit parser) => {
        marker = parser.open(resume_at: [follower])
        parser.list(shape, item)
        expect parser.position() == body.size
        parser.expect_token(follower)
        parser.abandon(marker)
      })

      expect not outline.contains("|")
    }
  }
}
