// The syntax tree, and the builder that makes it from the bottom up.
//
// A tree refers to tokens by their index in the parser's input. K is the type of a token's kind,
// and N is the type of a node's kind.

// The tokens from `start` up to, but not including, `end`.
pub data Span { start: Size, end: Size } where start <= end

pub type Element<K: Owned, N: Owned> = token(Size) | node(Node<K, N>)

pub type Node<K: Owned, N: Owned> {
  pub readonly kind: N,
  pub readonly span: Span,
  pub readonly children: List<Element<K, N>>,
}
  // A node holds each token of its span exactly once, in order.
  claim leaves(@children) == range_list(@span.start, @span.end)

pub fn Element.span(self) -> Span {
  claim result.start == start_index(self)
  claim leaves_of(self) == range_list(result.start, result.end)

  match self {
    :token(index) => Span { start: index, end: index + 1 }
    :node(node) => node.span
  }
}

// Visits everything below this node in source order, with each node before its children. This
// node's own children have a depth of 1. It doesn't recurse, since a long chain of operators makes
// a tree that's deeper than any stack.
pub fn Node.walk(self, visit: fn(Element<K, N>, Size)) {
  var unvisited: List<[Element<K, N>]> = [@children[..]]
  while unvisited.pop() is some(siblings) {
    [element, ..] = siblings else continue
    unvisited.push(siblings[1..])
    visit(element, unvisited.size)
    if element is :node(node) { unvisited.push(node.children[..]) }
  }
}

// Writes the tree on one line, as in "(sum 1 + (product 2 * 3))", for tests and debugging.
// `text_of` is given a token's index.
pub fn Node.outline<K: Owned + Shown, N: Owned + Shown>(self, text_of: fn(Size) -> Text) -> Text {
  var text = "({@kind}", unclosed = 1
  @walk((element, depth) => {
    text.add(")".repeat(unclosed - depth))
    unclosed = depth
    match element {
      :token(index) => text.add(" {text_of(index)}")
      :node(node) => {
        text.add(" ({node.kind}")
        unclosed += 1
      }
    }
  })

  text + ")".repeat(unclosed)
}

// Holds the elements that have no parent yet. `position` is the first token that isn't among them.
internal type Builder<K: Owned, N: Owned> {
  pub readonly position: Size = 0,
  pub readonly pending: List<Element<K, N>> = [],
}
  claim leaves(@pending) == range_list(0, @position)
  claim every i, element in @pending { start_index(element) == leaves(@pending[..i]).size }

internal fn Builder.new() -> Builder<K, N> { Builder {} }

internal fn Builder.add_token(edit self) {
  @pending.push(:token(@position))
  @position += 1
}

// Returns the position at which the pending element `child` starts, or would start if it's the next
// to be added.
internal fn Builder.start_of(self, child: Size) -> Size {
  require child <= @pending.size

  if child < @pending.size { @pending[child].span().start } else { @position }
}

// Moves the pending elements from `first_child` on into a new node, which takes their place.
internal fn Builder.wrap(edit self, first_child: Size, take kind: N) {
  require first_child <= @pending.size

  span = Span { start: @start_of(first_child), end: @position }
  children = @pending.split_off(first_child)
  @pending.push(:node(Node { kind, span, children }))
}

internal fn Builder.finish(take self, take kind: N) -> Node<K, N> {
  Node { kind, span: Span { start: 0, end: @position }, children: take @pending }
}

// The indexes of the tokens in these elements and below them, from left to right.
pub spec fn leaves<K: Owned, N: Owned>(elements: [Element<K, N>]) -> [Int] {
  elements.flat_map(element => leaves_of(element))
}

pub spec fn leaves_of<K: Owned, N: Owned>(element: Element<K, N>) -> [Int] {
  match element {
    :token(index) => [index]
    :node(node) => node.children.flat_map(child => leaves_of(child))
  }
}

spec fn start_index<K: Owned, N: Owned>(element: Element<K, N>) -> Int {
  match element {
    :token(index) => index
    :node(node) => node.span.start
  }
}
