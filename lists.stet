// Lists of items, with or without separators.

part of descent

pub data ListShape<K: Owned> {
  // For error messages, as in "an argument".
  description: Text,

  // The kinds of token that an item can begin with.
  starts: List<K>,

  // The kinds of token that end the list, even if they could begin an item. The list leaves that
  // token for you to accept. They're resuming points within the list, as is the separator.
  until: List<K>,
  separator: K? = none,

  // Makes `until` and the separator local resuming points. The list itself still heeds them
  // wherever it meets them, except in a group that's skipped whole.
  resumes_locally: Bool = false,

  // More resuming points, such as keywords that only ever begin an item. They're always ordinary.
  resume_at: List<K> = [],
  allows_empty: Bool = true,
  allows_trailing_separator: Bool = false,
}

type ListPart = nothing | item | separator

// No item is tried before `next_item_from`, which is past the place where the last one was tried.
type ListProgress { previous: ListPart = :nothing, next_item_from: Size = 0 }

// Calls `parse_item` at each token that begins an item, and accepts the separators between them.
// Missing items and separators are recorded, and other tokens are gathered into error nodes. The
// list stops at the end, or at a resuming point that it can't use. It makes no node of its own.
//
// If an item's start comes where a separator is due, the separator is recorded as missing. But if
// an enclosing construct resumes there, the list stops, unless its own `resume_at` has that kind.
//
// `parse_item` is never called twice at one position, so the list ends even if it consumes nothing.
pub fn Parser.list(edit self, shape: ListShape<T.Kind>, parse_item: fn(edit Parser<T, N>)) {
  // These are proved for each item function that's passed, and hold if that `continues` too.
  claim @continues(old self)

  // Neither the list nor its items skip the list's own resuming points, except local ones in
  // groups.
  claim @has_skipped_none(shape.ordinary_points(), old self)
  claim @has_not_skipped(shape.until, old self) and @has_not_skipped(shape.resume_at, old self)
  claim if shape.separator is some(separator) { @has_not_skipped([separator], old self) }

  // It stops only at the end or at a resuming point, unless it has reported going too deep.
  claim @position() == @tokens.size
    or @is_declared_at(@position())
    or shape.declares(@tokens[@position()].kind())
    or (@declarations().size >= @depth_limit and @has_diagnostic_at(@position()))

  marker = @open_list(shape)
  spec opened = self
  prove every index in 0..@tokens.size {
    if @is_declared_at(index) {
      (old self).is_declared_at(index) or shape.declares(@tokens[index].kind())
    }
  }

  prove every index in 0..@tokens.size {
    if @may_skip(index) {
      (old self).may_skip(index)
        and not shape.ordinary_points().has(@tokens[index].kind())
        and (not shape.declares(@tokens[index].kind()) or @is_in_group_from(@position(), index))
    }
  }

  var progress = ListProgress {}
  if @seek_item(shape, edit progress) {
    // Each pass begins at an item, so an item function's own invariant can say where that is.
    loop {
      invariant @continues(opened)
      invariant progress.previous == :item and progress.next_item_from == @position() + 1
      decreases Size.max_items() - progress.next_item_from

      parse_item(edit self)
      if not @seek_item(shape, edit progress) { break }
    }
  }

  prove @continues(opened)
  @abandon(marker)
}

fn Parser.open_list(edit self, shape: ListShape<T.Kind>) -> Marker {
  claim @has_entered(shape.ordinary_points(), shape.local_points(), old self)

  if shape.resumes_locally {
    @open(shape.resume_at, resume_locally_at: shape.delimiters())
  } else {
    @open(shape.delimiters() + shape.resume_at)
  }
}

// The kinds that end the list, and its separator.
fn ListShape.delimiters<K: Equal + Copy + Owned>(self) -> List<K> {
  claim result == @delimiting()

  var kinds = copy @until
  if @separator is some(separator) { kinds.push(separator) }
  kinds
}

fn ListShape.is_delimiter<K: Equal + Owned>(self, kind: K) -> Bool {
  @until.has(kind) or (@separator is some(separator) and separator == kind)
}

// Moves to the start of the next item, or returns false if the list has ended.
fn Parser.seek_item(edit self, shape: ListShape<T.Kind>, edit progress: ListProgress) -> Bool {
  // This is a condition and not a `proved require`, which an importer might have to prove.
  spec is_ordinary = every kind: T.Kind {
    if shape.until.has(kind) { (old self).declarations().any(kinds => kinds.has(kind)) }
  }

  spec is_on_track = (old self).is_within_depth_limit()
    and (old self).position() >= old progress.next_item_from
    and old progress.previous != :separator
  spec wanted = list_step(
    shape,
    old @tokens,
    (old self).resuming_points(),
    (old self).position(),
    is_after_item: old progress.previous == :item,
  )

  claim terminates
  claim never panics
  claim @continues(old self)

  // A token that ends the list never begins an item. It's only passed if it's local, and inside a
  // group that's skipped whole.
  claim @passes_only_in_groups(shape.until, (old self).position(), @position())
  claim if is_ordinary {
    every index in (old self).position()..@position() { not shape.until.has(@tokens[index].kind()) }
  }

  claim if result { not @is_at_any(shape.until) }

  // It never makes up a separator to take a token at which only an enclosing construct resumes.
  claim if result and shape.separator is some(separator) and old progress.previous == :item {
    not @is_declared_at(@position())
      or @is_at_any(shape.resume_at)
      or @has_accepted(separator, (old self).position())
  }

  // Each item begins after the last one did.
  claim if result {
    old progress.next_item_from <= @position() < progress.next_item_from <= @tokens.size
      and @is_at_any(shape.starts)
      and progress == ListProgress { previous: :item, next_item_from: @position() + 1 }
  }

  // Where the input matches the shape, the list follows it and adds no error.
  claim if is_on_track {
    match wanted {
      :item(start) => result and @position() == start and @has_same_errors(old self)
      :end(end) => not result and @position() == end and @has_same_errors(old self)
      :mismatch => true
    }
  }

  // The list doesn't give up early, as long as the item function didn't move the parser back.
  claim if not result and old progress.next_item_from <= (old self).position() + 1 {
    @is_at_end() or @is_at_any(shape.until) or @is_declared_at(@position())
  }

  loop {
    invariant @continues(old self)
    invariant @passes_only_in_groups(shape.until, (old self).position(), @position())
    invariant if is_ordinary {
      every index in (old self).position()..@position() {
        not shape.until.has(@tokens[index].kind())
      }
    }

    invariant if is_on_track and wanted is not :mismatch {
      @has_same_errors(old self)
        and progress.next_item_from == old progress.next_item_from
        and if progress.previous == :separator {
          old progress.previous == :item
            and @position() == (old self).position() + 1
            and shape.separates(@tokens[@position() - 1].kind())
        } else {
          progress.previous == old progress.previous and @position() == (old self).position()
        }
    }

    invariant if progress.previous != old progress.previous and shape.separator is some(separator) {
      @has_accepted(separator, (old self).position())
    }

    decreases @tokens.size - @builder.position

    @skip_to_list_part(shape, progress)
    match @next_list_part(shape, progress) {
      :separator => {
        if progress.previous != :item { @record_missing(:construct(shape.description)) }
        @advance()
        progress.previous = :separator
      }
      :item => {
        if shape.separator_due(progress) is some(separator) { @record_missing(:token(separator)) }
        progress = ListProgress { previous: :item, next_item_from: @position() + 1 }
        return true
      }
      :nothing => {
        if shape.needs_item_after(progress.previous) {
          @record_missing(:construct(shape.description))
        }

        return false
      }
    }
  }
}

// Gathers the tokens before the next item, delimiter or resuming point into an error node.
fn Parser.skip_to_list_part(edit self, shape: ListShape<T.Kind>, progress: ListProgress) {
  claim identical(@tokens, old @tokens) and identical(@nesting, old @nesting)
  claim @position() >= (old self).position()
  claim every index in (old self).position()..@position() { not @is_ordinary_at(index) }
  claim @passes_only_in_groups(shape.until, (old self).position(), @position())
  claim if @tokens.get((old self).position()) is some(token) {
    if shape.is_delimiter(token.kind()) or (old self).is_declared_at((old self).position()) {
      @position() == (old self).position()
    }
  }

  claim if @position() == (old self).position() { identical(self, old self) }
  claim (old @builder.pending).is_prefix_of(@builder.pending)
  claim if (old self).is_at_any(shape.starts) and (old self).position() >= progress.next_item_from {
    @position() == (old self).position()
  }

  claim if progress.next_item_from <= (old self).position() + 1 {
    @position() == @tokens.size
      or @is_declared_at(@position())
      or shape.is_delimiter(@tokens[@position()].kind())
      or (shape.starts.has(@tokens[@position()].kind()) and @position() >= progress.next_item_from)
  }

  kind = @tokens.get(@position())?.kind() else return

  // If an item consumed nothing, its first token is unexpected too.
  is_stalled = @position() < progress.next_item_from
  if shape.starts.has(kind) and not is_stalled { return }
  if shape.is_delimiter(kind) or @resumes_at(@position()) { return }

  from = @step_over(@position())
  end = @next_stop(from, shape.starts, shape.delimiters())
  if not is_stalled and shape.separator_due(progress) is some(separator) {
    @skip_to(end, :token(separator))
  } else {
    @skip_to(end, :construct(shape.description))
  }
}

fn Parser.next_list_part(self, shape: ListShape<T.Kind>, progress: ListProgress) -> ListPart {
  kind = @peek() else return :nothing
  if shape.until.has(kind) { return :nothing }

  is_separator = shape.separator is some(separator) and separator == kind
  is_item = shape.starts.has(kind) and @position() >= progress.next_item_from
  if is_separator and progress.previous == :item { return :separator }

  // Correct input can have such a token after the list, so no separator is missing before it.
  is_left_to_enclosing = @resumes_at(@position()) and not shape.resume_at.has(kind)
  if is_left_to_enclosing and shape.separator_due(progress) is not none { return :nothing }

  if is_item { :item } else if is_separator { :separator } else { :nothing }
}

// Returns the separator that has to come before another item, if one does.
fn ListShape.separator_due<K: Owned + Copy>(self, progress: ListProgress) -> K? {
  if progress.previous == :item { @separator } else { none }
}

fn ListShape.needs_item_after(self, previous: ListPart) -> Bool {
  match previous {
    :nothing => not @allows_empty
    :item => false
    :separator => not @allows_trailing_separator
  }
}

// Whether the innermost node has a token of this kind, at or after `from`, that wasn't skipped.
spec fn Parser.has_accepted(self, kind: T.Kind, from: Int) -> Bool {
  any element in @builder.pending {
    element is :token(index) and from <= index < @position() and @tokens[index].kind() == kind
  }
}

// What the list adds to the parser's ordinary declarations, and then to its local ones.
pub spec fn ListShape.ordinary_points<K: Equal + Owned>(self) -> [K] {
  if @resumes_locally { @resume_at } else { @delimiting() + @resume_at }
}

pub spec fn ListShape.local_points<K: Equal + Owned>(self) -> [K] {
  if @resumes_locally { @delimiting() } else { [] }
}

pub spec fn ListShape.delimiting<K: Equal + Owned>(self) -> [K] {
  @until + if @separator is some(separator) { [separator] } else { [] }
}

// Whether this kind is a resuming point within the list.
pub spec fn ListShape.declares<K: Equal + Owned>(self, kind: K) -> Bool {
  @until.has(kind) or @resume_at.has(kind) or (@separator is some(separator) and separator == kind)
}

// What correct input has next: an item that starts at some position, or the list's end.
pub spec type ListStep = item(Int) | end(Int) | mismatch

// Says what it means for input to match a list, from position `at` up to the next item or the end.
pub spec fn list_step<T: Token>(
  shape: ListShape<T.Kind>,
  tokens: [T],
  resuming_points: ResumingPoints<T.Kind>,
  at: Int,
  is_after_item: Bool,
) -> ListStep {
  has_separator = is_after_item and 0 <= at < tokens.size and shape.separates(tokens[at].kind())
  next = if has_separator { at + 1 } else { at }
  may_go_on = has_separator or not is_after_item or shape.separator is none
  may_end = if has_separator {
    shape.allows_trailing_separator
  } else {
    is_after_item or shape.allows_empty
  }

  ending: ListStep = if may_end { :end(next) } else { :mismatch }

  kind = tokens.get(next)?.kind() else return ending
  if shape.until.has(kind) { return ending }
  if shape.starts.has(kind) and may_go_on { return :item(next) }

  // The list says that this token begins one of its own items, so a separator was left out.
  if shape.starts.has(kind) and shape.resume_at.has(kind) { return :mismatch }

  if resuming_points.has(kind, next) and not shape.separates(kind) { ending } else { :mismatch }
}

pub spec fn ListShape.separates<K: Equal + Owned>(self, kind: K) -> Bool {
  @separator is some(separator) and separator == kind and not @until.has(kind)
}
