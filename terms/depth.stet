// The terms in which claims speak of the depth limit.

part of descent

// How many more markers and lists can be opened within the depth limit.
pub spec fn Parser.levels_left(self) -> Int { @depth_limit - @declarations().size }

pub spec fn Parser.is_within_depth_limit(self) -> Bool { @levels_left() >= 0 }

// The tokens that the grammar can see: all that are left, unless it has gone past the depth limit.
pub spec fn Parser.visible(self) -> [T] {
  if @is_too_deep { [] } else { @tokens[@position()..] }
}

// Beyond the depth limit, moving forward in any way hides the input, and it stays hidden there.
pub spec fn Parser.heeds_depth_limit(self, before: Parser<T, N>) -> Bool {
  is_still_beyond = not before.is_within_depth_limit() and not @is_within_depth_limit()
  if is_still_beyond and (@position() > before.position() or before.visible().size == 0) {
    @visible().size == 0
  } else {
    true
  }
}
