// The syntax tree, and the builder that makes it from the bottom up.
//
// A tree refers to tokens by their index in the parser's input. K is the type of a token's kind,
// and N is the type of a node's kind.

import ./places { Places }

// The tokens from `start` up to, but not including, `end`.
pub data Span { start: Size, end: Size } where start <= end

// What the grammar wanted. A construct is described in words, such as "an expression".
pub type Expected<K: Owned> = token(K) | construct(Text) | end_of_input

pub Expected<K: Owned + Shown> is Shown {
  fn text(self) -> Text {
    match self {
      :token(kind) => "{kind}"
      :construct(description) => description
      :end_of_input => "the end of the input"
    }
  }
}

// Stands where something should have been, just before the token at `position`.
pub data Missing<K: Owned> { position: Size, expected: Expected<K> }

// `error` is an error node, which holds a run of unexpected tokens.
pub type Element<K: Owned, N: Owned> =
  | token(Size)
  | missing(Missing<K>)
  | error(Span)
  | node(Node<K, N>)

pub type Node<K: Owned, N: Owned> {
  pub readonly kind: N,
  pub readonly span: Span,
  pub readonly children: List<Element<K, N>>,
}
  // A node holds each token of its span exactly once, in order.
  claim token_indexes(@children) == range_list(@span.start, @span.end)

pub fn Element.span(self) -> Span {
  claim result.start == start_index(self)
  claim token_indexes_of(self) == range_list(result.start, result.end)

  match self {
    :token(index) => Span { start: index, end: index + 1 }
    :missing(missing) => Span { start: missing.position, end: missing.position }
    :error(span) => span
    :node(node) => node.span
  }
}

// Visits everything below this node in source order, with each node before its children. This
// node's own children have a depth of 1. It doesn't recurse, since a long chain of operators makes
// a tree that's deeper than any stack.
pub fn Node.walk(self, visit: fn(Element<K, N>, Size)) {
  var unvisited: List<[Element<K, N>]> = [@children[..]]
  while unvisited.pop() is some(siblings) {
    [element, ..] = siblings else continue
    unvisited.push(siblings[1..])
    visit(element, unvisited.size)
    if element is :node(node) { unvisited.push(node.children[..]) }
  }
}

// Writes the tree on one line, as in "(sum 1 + (product 2 * 3))", for tests and debugging.
// `text_of` is given a token's index.
pub fn Node.outline<K: Owned + Shown, N: Owned + Shown>(self, text_of: fn(Size) -> Text) -> Text {
  var text = "({@kind}", unclosed = 1
  @walk((element, depth) => {
    text.add(")".repeat(unclosed - depth))
    unclosed = depth
    match element {
      :token(index) => text.add(" {text_of(index)}")
      :missing(missing) => text.add(" <missing {missing.expected}>")
      :error(span) => {
        text.add(" <error")
        for index in span.start..span.end { text.add(" {text_of(index)}") }
        text.add(">")
      }
      :node(node) => {
        text.add(" ({node.kind}")
        unclosed += 1
      }
    }
  })

  text + ")".repeat(unclosed)
}

// Holds the elements that have no parent yet. `position` is the first token that isn't among them.
internal type Builder<K: Owned, N: Owned> {
  pub readonly position: Size = 0,
  pub readonly pending: List<Element<K, N>> = [],
  pub readonly places: Places = Places.new(),
}
  claim @places.starts.size == @pending.size
  claim token_indexes(@pending) == range_list(0, @position)
  claim every i, element in @pending { start_index(element) == token_indexes(@pending[..i]).size }

internal fn Builder.new() -> Builder<K, N> { Builder {} }

internal fn Builder.add_token(edit self) {
  @places.add_leaf()
  @pending.push(:token(@position))
  @position += 1
}

internal fn Builder.add_missing(edit self, take expected: Expected<K>) {
  @places.add_leaf()
  @pending.push(:missing(Missing { position: @position, expected }))
}

// Puts the tokens up to `end` in an error node.
internal fn Builder.add_error(edit self, end: Size) {
  require end > @position

  @places.add_leaf()
  @pending.push(:error(Span { start: @position, end }))
  @position = end
}

// Returns the position at which the pending element `child` starts, or would start if it's the next
// to be added.
internal fn Builder.start_of(self, child: Size) -> Size {
  require child <= @pending.size

  if child < @pending.size { @pending[child].span().start } else { @position }
}

// Moves the pending elements from `first_child` on into a new node, which takes their place.
internal fn Builder.wrap(edit self, first_child: Size, take kind: N) {
  require first_child <= @pending.size

  span = Span { start: @start_of(first_child), end: @position }
  @places.add_node(first_child)
  children = @pending.split_off(first_child)
  @pending.push(:node(Node { kind, span, children }))
}

internal fn Builder.finish(take self, take kind: N) -> Node<K, N> {
  Node { kind, span: Span { start: 0, end: @position }, children: take @pending }
}

// The indexes of the tokens in these elements and below them, from left to right.
pub spec fn token_indexes<K: Owned, N: Owned>(elements: [Element<K, N>]) -> [Int] {
  elements.flat_map(element => token_indexes_of(element))
}

pub spec fn token_indexes_of<K: Owned, N: Owned>(element: Element<K, N>) -> [Int] {
  match element {
    :token(index) => [index]
    :missing(_) => []
    :error(span) => range_list(span.start, span.end)
    :node(node) => node.children.flat_map(child => token_indexes_of(child))
  }
}

// The spans of all the missing elements and error nodes in these elements and below them.
pub spec fn faults<K: Owned, N: Owned>(elements: [Element<K, N>]) -> [Span] {
  elements.flat_map(element => faults_of(element))
}

pub spec fn faults_of<K: Owned, N: Owned>(element: Element<K, N>) -> [Span] {
  match element {
    :token(_) => []
    :missing(missing) => [Span { start: missing.position, end: missing.position }]
    :error(span) => [span]
    :node(node) => node.children.flat_map(child => faults_of(child))
  }
}

// The indexes of the tokens that are in error nodes.
pub spec fn skipped<K: Owned, N: Owned>(elements: [Element<K, N>]) -> [Int] {
  faults(elements).flat_map(fault => range_list(fault.start, fault.end))
}

spec fn start_index<K: Owned, N: Owned>(element: Element<K, N>) -> Int {
  match element {
    :token(index) => index
    :missing(missing) => missing.position
    :error(span) => span.start
    :node(node) => node.span.start
  }
}
