// Support for hand-written recursive parsers that build a complete tree from broken input.
//
// A grammar is a set of ordinary functions that take `edit parser`. They look at the next token,
// accept it, and mark where nodes begin and end. A position is an index into the tokens.
//
// The spec functions that claims use are in terms/, by subject, apart from `continues` below.

pub module

part recovery, lists, reporting
part terms/resuming, terms/skipping, terms/errors, terms/depth, terms/list_steps

import ./diagnostics { Reporter }
import ./groups { group_last }
import ./nesting { Nesting }
import ./obstacles { ObstacleCache }
import ./places { Place }
import ./tree { Builder }

pub type Span = tree.Span
pub type Element<K: Owned, N: Owned> = tree.Element<K, N>
pub type Node<K: Owned, N: Owned> = tree.Node<K, N>
pub type Expected<K: Owned> = tree.Expected<K>
pub type Missing<K: Owned> = tree.Missing<K>
pub type Problem<K: Owned> = diagnostics.Problem<K>
pub type Diagnostic<K: Owned> = diagnostics.Diagnostic<K>

// Only claims need these.
pub type Groups = groups.Groups
pub type LocalDeclaration<K: Owned> = nesting.LocalDeclaration<K>

// Your own token type. The parser only ever looks at a token's kind, and uses kinds as the keys of
// maps.
pub trait Token {
  type Kind: Key + Copy + Owned
  kind(self) -> Self.Kind uses nothing
}

// At a few calls for each level, this fits a native stack with room to spare.
pub const default_depth_limit = 1000

// N is the type of a node's kind.
pub unique type Parser<T: Token, N: Owned> {
  pub readonly tokens: [T],
  groups: Groups,
  builder: Builder<T.Kind, N>,
  reporter: Reporter<T.Kind>,
  nesting: Nesting<T.Kind>,
  depth_limit: Size,

  // This is set when a token is accepted or skipped beyond the limit, and not when a marker is
  // opened there, so that a token which the grammar has just looked at is still there after `open`.
  is_too_deep: Bool = false,

  // This saves recovery from searching nested groups again and again, and changes no answer.
  obstacle_cache: ObstacleCache<T>,
}
  claim @groups.fits(@tokens.size)
  claim @reporter.reach() <= @builder.position <= @tokens.size
  claim every declared in @local_declarations() { declared.position <= @builder.position }
  claim every fault in tree.faults(@builder.pending) {
    diagnostics.covers(@reporter.diagnostics, fault)
  }

  // Input is only hidden from the grammar beyond the depth limit, and after a diagnostic.
  claim if @is_too_deep {
    not @is_within_depth_limit() and @reporter.reach() == @builder.position
  }
  claim every pub method {
    identical(@tokens, old @tokens) and @position() >= (old self).position()
  }
  claim every method { identical(@groups, old @groups) }

  // No call puts an open construct's resuming point in an error node, except a local one as part of
  // a group that was still ahead.
  claim every method {
    every index in @skipped() {
      (old self).skipped().has(index) or (old self).may_skip(index)
    }
  }

  // No call gives a grammar that's beyond the depth limit a new token to go deeper for.
  claim every method { @heeds_depth_limit(old self) }

  // No call withdraws or shortens a diagnostic.
  claim every method {
    diagnostics.covers_all(@reporter.diagnostics, old @reporter.diagnostics)
  }

// The start of a node. Code that neither closes nor abandons it doesn't compile.
pub unique type Marker { depth: Size } must finish

// A place among the children of the innermost node, at which you can later begin a node or an
// error. places.stet explains how it's found again.
pub type Checkpoint { construct: Size, place: Place, position: Size }

pub data Parsed<K: Owned, N: Owned> { root: Node<K, N>, diagnostics: List<Diagnostic<K>> }

// `depth_limit` keeps deep input from overflowing the stack. If a token is accepted while more
// markers and lists than that are open, it's reported as too deep, and the input then seems to have
// ended until the grammar is back within the limit. Skipping a token there hides the input too.
//
// Each of `pairs` is an opening and a closing bracket. Recovery skips a group that they enclose as
// a whole, unless there's an ordinary resuming point in it. No kind can be used twice.
pub fn Parser.new(
  tokens: [T],
  depth_limit: Size = default_depth_limit,
  pairs: [(T.Kind, T.Kind)] = [],
) -> Parser<T, N> {
  claim identical(result.tokens, tokens) and result.position() == 0
  claim result.declarations().size == 0 and result.depth_limit == depth_limit
  claim result.has_no_errors()
  claim every index in 0..tokens.size {
    result.group_last(index) == group_last(tokens, pairs, index)
  }

  if groups.repeats_a_kind(pairs) { panic("a kind of token is used twice in the pairs") }
  Parser {
    tokens,
    groups: Groups.of(tokens, pairs),
    builder: Builder.new(),
    reporter: Reporter.new(),
    nesting: Nesting.new(),
    depth_limit,
    obstacle_cache: ObstacleCache.new(),
  }
}

// The index of the next token.
pub fn Parser.position(self) -> Size { @builder.position }

// Returns the kind of the next token, or of one that's further ahead. Returns none past the end.
pub fn Parser.peek(self, ahead: Size = 0) -> T.Kind? {
  claim (result is not none) == (ahead < @visible().size)
  claim if result is some(kind) { kind == @visible()[ahead].kind() }

  if @is_too_deep { return none }
  (try @tokens.get(@position() + ahead)).kind()
}

pub fn Parser.is_at(self, kind: T.Kind) -> Bool {
  claim result == (@visible().size > 0 and @visible()[0].kind() == kind)

  @peek() is some(next) and next == kind
}

pub fn Parser.is_at_any(self, kinds: [T.Kind]) -> Bool {
  claim result == (@visible().size > 0 and kinds.has(@visible()[0].kind()))

  @peek() is some(next) and kinds.has(next)
}

pub fn Parser.is_at_end(self) -> Bool {
  claim result == (@visible().size == 0)

  @peek() is none
}

// Accepts the next token, whatever it is. Look first: there has to be one.
pub fn Parser.advance(edit self) {
  require @position() < @tokens.size
  claim @position() == (old self).position() + 1
  claim if @is_within_depth_limit() { @has_same_errors(old self) } else { @visible().size == 0 }

  if @nesting.depth() > @depth_limit {
    span = Span { start: @position(), end: @position() + 1 }
    @reporter.add_kit_error(span, :too_deep(@depth_limit))
    @is_too_deep = true
  }

  @builder.add_token()
}

// Accepts the next token if it's of this kind, and says whether it was.
pub fn Parser.eat(edit self, kind: T.Kind) -> Bool {
  claim result == (old self).is_at(kind)
  claim if result { @position() == (old self).position() + 1 } else { identical(self, old self) }
  claim if @is_within_depth_limit() { @has_same_errors(old self) }

  if not @is_at(kind) { return false }
  @advance()
  true
}

// Begins a node at the next token. Until the marker is closed or abandoned, recovery won't skip a
// token of a kind in `resume_at`, however deep inside this construct it happens.
//
// Those in `resume_locally_at` are resuming points too, but not between the brackets of a group
// that opens at the next token or later, and they don't keep a group from being skipped whole.
pub fn Parser.open(
  edit self,
  resume_at: [T.Kind] = [],
  resume_locally_at: [T.Kind] = [],
) -> Marker {
  claim @has_entered(resume_at, resume_locally_at, old self)
  claim @position() == (old self).position() and @has_same_errors(old self)

  @begin_construct(@builder.pending.size, resume_at, resume_locally_at)
}

// Remembers the place before the next token, for `open_at` or `report_from`. You needn't use it.
pub fn Parser.checkpoint(self) -> Checkpoint {
  claim result.position == @position()

  place = @builder.places.end()
  Checkpoint { construct: @nesting.innermost_id(), place, position: @position() }
}

// Like `open`, but the node also holds all that was parsed since the checkpoint, as a binary
// expression holds its left operand. A checkpoint can be used many times, as long as the same
// markers are open as when it was taken, and no node has since been closed across it. A node that
// begins or ends there isn't across it.
pub fn Parser.open_at(
  edit self,
  checkpoint: Checkpoint,
  resume_at: [T.Kind] = [],
  resume_locally_at: [T.Kind] = [],
) -> Marker {
  claim @has_entered(resume_at, resume_locally_at, old self)
  claim @position() == (old self).position() and @has_same_errors(old self)

  // If a node has been made across the checkpoint, this child may start at another token.
  first_child = @builder.places.first_after(checkpoint.place, @nesting.first_child())
  is_good = checkpoint.construct == @nesting.innermost_id()
    and checkpoint.position == @builder.start_of(first_child)
  if not is_good { panic("the checkpoint isn't in the innermost node") }

  @begin_construct(first_child, resume_at, resume_locally_at)
}

fn Parser.begin_construct(
  edit self,
  first_child: Size,
  resume_at: [T.Kind],
  resume_locally_at: [T.Kind],
) -> Marker {
  @nesting.enter(first_child, resume_at, resume_locally_at, @position())
  Marker { depth: @nesting.depth() }
}

// Ends the innermost node, which holds all that was parsed since it was opened.
pub fn Parser.close(edit self, take marker: Marker, take kind: N) {
  claim @has_left(old self)
  claim @position() == (old self).position() and @has_same_errors(old self)

  first_child = @end_construct(marker)
  @builder.wrap(first_child, kind)
}

// Drops the innermost marker without making a node. What was parsed goes to the enclosing node.
pub fn Parser.abandon(edit self, take marker: Marker) {
  claim @has_left(old self)
  claim @position() == (old self).position() and @has_same_errors(old self)

  _ = @end_construct(marker)
}

// Returns the index of the construct's first child among the builder's pending elements.
fn Parser.end_construct(edit self, take marker: Marker) -> Size {
  Marker { depth } = take marker
  if depth != @nesting.depth() { panic("close the innermost marker first") }
  if depth - 1 <= @depth_limit { @is_too_deep = false }
  @nesting.leave()
}

// Returns the tree, under a root of this kind, and the diagnostics. Any tokens that the grammar
// left go in an error node.
pub fn Parser.finish(take self, take kind: N) -> Parsed<T.Kind, N> {
  require @nesting.depth() == 0
  claim tree.token_indexes(result.root.children) == range_list(0, old @tokens.size)
  claim result.root.span == Span { start: 0, end: old @tokens.size }
  claim diagnostics.are_apart(result.diagnostics)
  claim every fault in tree.faults(result.root.children) {
    diagnostics.covers(result.diagnostics, fault)
  }

  // It keeps the diagnostics so far, and skips only the tokens that the grammar left.
  claim diagnostics.covers_all(result.diagnostics, old @reporter.diagnostics)
  claim tree.skipped(result.root.children)
    == (old self).skipped() + range_list((old self).position(), old @tokens.size)

  // If the grammar took all of the input with no error, finishing doesn't add one.
  claim if (old self).has_no_errors() and (old self).position() == old @tokens.size {
    result.diagnostics.size == 0 and tree.faults(result.root.children).size == 0
  }

  var parser = take self
  parser.skip_to(parser.tokens.size, :end_of_input)
  Parser { builder, reporter, .. } = take parser
  Parsed { root: builder.finish(kind), diagnostics: reporter.finish() }
}

// What a parsing function has to keep to, compared with the parser that it was given: it ends the
// markers that it opens, doesn't go back, and skips nothing that was declared outside it. Any
// function that does so by the parser's own calls also heeds the depth limit and keeps diagnostics.
pub spec fn Parser.continues(self, before: Parser<T, N>) -> Bool {
  identical(@tokens, before.tokens)
    and identical(@groups, before.groups)
    and @depth_limit == before.depth_limit
    and @position() >= before.position()
    and @declarations() == before.declarations()
    and @local_declarations() == before.local_declarations()
    and @heeds_depth_limit(before)
    and diagnostics.covers_all(@reporter.diagnostics, before.reporter.diagnostics)
    and every index in @skipped() { before.skipped().has(index) or before.may_skip(index) }
}
