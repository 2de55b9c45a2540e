// Lists of items, with or without separators.

part of descent

pub data ListShape<K: Owned> {
  // For error messages, as in "an argument".
  description: Text,

  // The kinds of token that an item can begin with.
  starts: List<K>,

  // The kinds of token that end the list, even if they could begin an item. The list leaves that
  // token for you to accept. They're resuming points within the list, as is the separator.
  until: List<K>,
  separator: K? = none,

  // Makes `until` and the separator local resuming points. The list itself still heeds them
  // wherever it meets them, except in a group that's skipped whole.
  resumes_locally: Bool = false,

  // More resuming points, such as keywords that only ever begin an item. They're always ordinary.
  resume_at: List<K> = [],
  allows_empty: Bool = true,
  allows_trailing_separator: Bool = false,
}

type ListPart = nothing | item | separator

// No item is tried before `next_item_from`, which is past the place where the last one was tried.
type ListProgress { previous: ListPart = :nothing, next_item_from: Size = 0 }

// Calls `parse_item` at each token that begins an item, and accepts the separators between them.
// Missing items and separators are recorded, and other tokens are gathered into error nodes. The
// list stops at the end, or at a resuming point that it can't use. It makes no node of its own.
//
// If an item's start comes where a separator is due, the separator is recorded as missing. But if
// an enclosing construct resumes there, the list stops, unless its own `resume_at` has that kind.
//
// `parse_item` is never called twice at one position, so the list ends even if it consumes nothing.
pub fn Parser.list(edit self, shape: ListShape<T.Kind>, parse_item: fn(edit Parser<T, N>)) {
  // These are proved for each item function that's passed, and hold if that `continues` too.
  claim @continues(old self)

  // Neither the list nor its items skip the list's own resuming points, except local ones in
  // groups.
  claim @has_skipped_none(shape.ordinary_points(), old self)
  claim @has_skipped_only_in_later_groups(shape.delimiting(), old self)

  // It stops only at the end or at a resuming point, unless it has reported going too deep.
  claim @position() == @tokens.size
    or @is_declared_at(@position())
    or shape.declares(@tokens[@position()].kind())
    or (@declarations().size >= @depth_limit and @has_diagnostic_at(@position()))

  marker = @open_list(shape)
  spec opened = self
  prove every index in 0..@tokens.size {
    if @is_declared_at(index) {
      (old self).is_declared_at(index) or shape.declares(@tokens[index].kind())
    }
  }

  prove every index in 0..@tokens.size {
    if @may_skip(index) {
      (old self).may_skip(index)
        and not shape.ordinary_points().has(@tokens[index].kind())
        and (not shape.declares(@tokens[index].kind())
          or @groups.is_in_group_within(@position(), @tokens.size, index))
    }
  }

  var progress = ListProgress {}
  if @seek_item(shape, edit progress) {
    // Each pass begins at an item, so an item function's own invariant can say where that is.
    loop {
      invariant @continues(opened)
      invariant progress.previous == :item and progress.next_item_from == @position() + 1
      decreases Size.max_items() - progress.next_item_from

      parse_item(edit self)
      if not @seek_item(shape, edit progress) { break }
    }
  }

  prove @continues(opened)
  @abandon(marker)
}

fn Parser.open_list(edit self, shape: ListShape<T.Kind>) -> Marker {
  claim @has_entered(shape.ordinary_points(), shape.local_points(), old self)

  if shape.resumes_locally {
    @open(shape.resume_at, resume_locally_at: shape.delimiters())
  } else {
    @open(shape.delimiters() + shape.resume_at)
  }
}

// The kinds that end the list, and its separator.
fn ListShape.delimiters<K: Equal + Copy + Owned>(self) -> List<K> {
  claim result == @delimiting()

  var kinds = copy @until
  if @separator is some(separator) { kinds.push(separator) }
  kinds
}

fn ListShape.is_separator<K: Equal + Owned>(self, kind: K) -> Bool {
  @separator is some(separator) and separator == kind
}

fn ListShape.is_delimiter<K: Equal + Owned>(self, kind: K) -> Bool {
  @until.has(kind) or @is_separator(kind)
}

// Moves to the start of the next item, or returns false if the list has ended.
fn Parser.seek_item(edit self, shape: ListShape<T.Kind>, edit progress: ListProgress) -> Bool {
  spec from = (old self).position()
  spec wanted = (old self).wanted_step(shape, old progress)

  claim terminates
  claim never panics
  claim @continues(old self)
  claim @passes_only_in_whole_groups(shape.until, from, @position())
  claim if result { @has_begun_item(shape, progress, old progress) }
  claim if result and old progress.previous == :item { @may_take_another_item(shape, from) }
  claim @has_followed(wanted, result, old self)

  // The list doesn't give up early, as long as the item function didn't move the parser back.
  claim if not result and old progress.next_item_from <= from + 1 {
    @is_at_end() or @is_at_any(shape.until) or @is_declared_at(@position())
  }

  loop {
    invariant @continues(old self)
    invariant @passes_only_in_whole_groups(shape.until, from, @position())
    invariant wanted is :mismatch or @is_partway(shape, progress, old self, old progress)
    invariant progress.previous == old progress.previous or @has_accepted_separator(shape, from)
    decreases @tokens.size - @builder.position

    @skip_to_list_part(shape, progress)
    match @next_list_part(shape, progress) {
      :separator => {
        if progress.previous != :item { @record_missing(:construct(shape.description)) }
        @advance()
        progress.previous = :separator
      }
      :item => {
        if shape.separator_due(progress) is some(separator) { @record_missing(:token(separator)) }
        progress = ListProgress { previous: :item, next_item_from: @position() + 1 }
        return true
      }
      :nothing => {
        if shape.needs_item_after(progress.previous) {
          @record_missing(:construct(shape.description))
        }

        return false
      }
    }
  }
}

// Gathers the tokens before the next item, delimiter or resuming point into an error node.
fn Parser.skip_to_list_part(edit self, shape: ListShape<T.Kind>, progress: ListProgress) {
  claim identical(@tokens, old @tokens) and identical(@nesting, old @nesting)
  claim @position() >= (old self).position()
  claim every index in (old self).position()..@position() { not @is_ordinary_at(index) }
  claim @passes_only_in_whole_groups(shape.until, (old self).position(), @position())
  claim if @tokens.get((old self).position()) is some(token) {
    if shape.is_delimiter(token.kind()) or (old self).is_declared_at((old self).position()) {
      @position() == (old self).position()
    }
  }

  claim if @position() == (old self).position() { identical(self, old self) }
  claim (old @builder.pending).is_prefix_of(@builder.pending)
  claim if (old self).is_at_any(shape.starts) and (old self).position() >= progress.next_item_from {
    @position() == (old self).position()
  }

  claim if progress.next_item_from <= (old self).position() + 1 {
    @position() == @tokens.size
      or @is_declared_at(@position())
      or shape.is_delimiter(@tokens[@position()].kind())
      or (shape.starts.has(@tokens[@position()].kind()) and @position() >= progress.next_item_from)
  }

  kind = @tokens.get(@position())?.kind() else return

  // If an item consumed nothing, its first token is unexpected too.
  is_stalled = @position() < progress.next_item_from
  if shape.starts.has(kind) and not is_stalled { return }
  if shape.is_delimiter(kind) or @is_resuming_point(@position()) { return }

  from = @step_over(@position())
  end = @next_stop(from, shape.starts, shape.delimiters())
  if not is_stalled and shape.separator_due(progress) is some(separator) {
    @skip_to(end, :token(separator))
  } else {
    @skip_to(end, :construct(shape.description))
  }
}

fn Parser.next_list_part(self, shape: ListShape<T.Kind>, progress: ListProgress) -> ListPart {
  kind = @peek() else return :nothing
  if shape.until.has(kind) { return :nothing }

  is_separator = shape.is_separator(kind)
  is_item = shape.starts.has(kind) and @position() >= progress.next_item_from
  if is_separator and progress.previous == :item { return :separator }

  // Correct input can have such a token after the list, so no separator is missing before it.
  is_left_to_enclosing = @is_resuming_point(@position()) and not shape.resume_at.has(kind)
  if is_left_to_enclosing and shape.separator_due(progress) is not none { return :nothing }

  if is_item { :item } else if is_separator { :separator } else { :nothing }
}

// Returns the separator that has to come before another item, if one does.
fn ListShape.separator_due<K: Owned + Copy>(self, progress: ListProgress) -> K? {
  if progress.previous == :item { @separator } else { none }
}

fn ListShape.needs_item_after(self, previous: ListPart) -> Bool {
  match previous {
    :nothing => not @allows_empty
    :item => false
    :separator => not @allows_trailing_separator
  }
}
