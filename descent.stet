// Support for hand-written recursive parsers that build a complete tree from broken input.

pub module

import ./tree

pub type Span = tree.Span
pub type Element<K: Owned, N: Owned> = tree.Element<K, N>
pub type Node<K: Owned, N: Owned> = tree.Node<K, N>
