type Group = inner | outer | root

fn nested() -> Node<Text, Group> {
  var builder = Builder<Text, Group>.new()
  builder.add_token()
  builder.add_token()
  builder.wrap(1, :inner)
  builder.wrap(2, :inner)
  builder.wrap(0, :outer)
  builder.add_token()
  builder.finish(:root)
}

test "an outline shows the nesting, and empty nodes" {
  expect nested().outline(index => "{index}") == "(root (outer 0 (inner 1) (inner)) 2)"
}

test "a walk gives each element's depth, in source order" {
  var seen = List<(Size, Size, Size)>()
  nested().walk((element, depth) => seen.push((depth, element.span().start, element.span().end)))
  expect seen == [(1, 0, 2), (2, 0, 1), (2, 1, 2), (3, 1, 2), (2, 2, 2), (1, 2, 3)]
}

test "a tree that's deeper than the stack can be walked" {
  var builder = Builder<Text, Group>.new()
  for _ in 0..200_000 { builder.wrap(0, :inner) }
  var deepest = 0
  builder.finish(:root).walk((_, depth) => deepest = max(deepest, depth))
  expect deepest == 200_000
}
