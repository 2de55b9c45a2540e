import ./helpers { bracket_pairs, letters, sources_up_to }

fn groups_in(source: Str) -> List<Text> {
  groups = Groups.of(letters(source), bracket_pairs)
  var found = List<Text>()
  for index in 0..source.size {
    if groups.last(index) > index { found.push(source[index..groups.last(index) + 1]) }
  }

  found
}

test groups_in {
  ""        => []
  "(a[])()" => ["(a[])", "[]", "()"]
  "([)]"    => []
  "((a)"    => ["(a)"]
  "(a))"    => ["(a)"]
  "([]])[]" => ["[]", "[]"]
  ")("      => []
}

// A group is what shrinks to one pair, when pairs with nothing between them are taken out.
fn is_group(source: Str) -> Bool {
  if source.size < 2 { return false }
  var inside = source[1..source.size - 1].replace("a", "")
  for _ in 0..source.size { inside = inside.replace("()", "").replace("[]", "") }
  inside.is_empty() and "{source[..1]}{source[source.size - 1..]}" is "()" | "[]"
}

test "every short input has just the groups that shrink to a pair" {
  for source in sources_up_to(6, "a()[]") {
    groups = Groups.of(letters(source), bracket_pairs)
    var innermosts = List.filled(source.size, -1)
    for first in 0..source.size {
      for last in first + 1..source.size {
        expect (groups.last(first) == last) == is_group(source[first..last + 1])
        if groups.last(first) == last {
          for between in first + 1..last { innermosts[between] = first }
        }
      }
    }

    expect List.filled_by(source.size, index => groups.innermost(index)) == innermosts
  }
}

test "there are no groups without pairs" {
  groups = Groups.of(letters("(a)"), [])
  expect groups.last(0) == 0 and groups.innermost(1) == -1
}
