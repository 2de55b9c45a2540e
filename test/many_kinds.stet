// Parses up to a million tokens with 250,000 different names, in each way that a grammar can give
// its kinds to the parser. Work that grew with the number of kinds would run far over the budget.

import descent { Marker, Parser }

type Kind = start_tag | end_tag(Int) | open_brace(Int) | close_brace(Int)

data Tag { kind: Kind }

Tag is descent.Token {
  fn kind(self) -> Kind { @kind }
}

// Whether an element is closed before the next one begins, or only at the end of the input.
type Elements = side_by_side | nested
type Resuming = ordinary | local
type EndTags = in_order | reversed
type Pairs = one_pair | pair_for_each_name

data Shape { elements: Elements, resuming: Resuming, end_tags: EndTags, pairs: Pairs }
data TooSlow { shape: Shape, names: Size, time: Duration }

fn Shape.brace_name(self, name: Int) -> Int {
  if @pairs == :one_pair { 0 } else { name }
}

// For two names, this is `<0> { <1> { </0> </1> } }`.
fn Shape.tokens(self, names: Size) -> List<Tag> {
  var kinds = List<Kind>()
  for name in 0..names { kinds.extend([:start_tag, :open_brace(@brace_name(name))]) }
  for name in 0..names {
    kinds.push(:end_tag(if @end_tags == :in_order { name } else { names - 1 - name }))
  }

  for name in reverse 0..names { kinds.push(:close_brace(@brace_name(name))) }
  kinds.map(kind => Tag { kind })
}

fn Shape.parse(self, tokens: [Tag], names: Size) {
  pairs = List<(Kind, Kind)>.filled_by(
    @brace_name(names - 1) + 1,
    name => (:open_brace(name), :close_brace(name)),
  )

  var parser = Parser<Tag, Int>.new(tokens, depth_limit: names, pairs)
  var markers = List<Marker>()
  for name in 0..names {
    end = Kind.end_tag(name)
    marker = match @resuming {
      :ordinary => parser.open(resume_at: [end])
      :local => parser.open(resume_locally_at: [end])
    }

    parser.expect_token(:start_tag)

    // With no ordinary resuming point in it, the first group would be skipped whole.
    if @resuming == :local { _ = parser.eat(:open_brace(@brace_name(name))) }
    parser.expect_token(end, followed_by: [:start_tag])
    if @elements == :nested { markers.push(marker) } else { parser.close(marker, 0) }
  }

  while markers.pop() is some(marker) { parser.close(marker, 0) }
  markers.drop_empty()
  _ = parser.finish(0)
}

// The sizes grow, so that a parser which stalls fails in seconds and not in hours.
fn check(shape: Shape) {
  for names in [15_625, 62_500, 250_000] {
    tokens = shape.tokens(names)
    start = Clock.monotonic()
    shape.parse(tokens, names)
    time = Clock.monotonic() - start
    if time > 1s + 9us * tokens.size { fail TooSlow { shape, names, time } }
    if names == 250_000 { Console.print("{shape}: {time}") }
  }
}

fn main() {
  for elements in Elements.all {
    for resuming in Resuming.all {
      for end_tags in EndTags.all {
        for pairs in Pairs.all { check(Shape { elements, resuming, end_tags, pairs }) }
      }
    }
  }
}
