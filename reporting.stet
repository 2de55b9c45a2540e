// Errors that a grammar's author reports, as opposed to the kit's own for a mismatch.

part of descent

// Reports an error of your own just before the next token, unless it would be a follow-on error.
pub fn Parser.report(edit self, message: Str) {
  claim @position() == (old self).position() and @has_diagnostic_at(@position())
  claim @differs_only_in_diagnostics(old self)
  claim @has_reported(message, @position(), old self)

  @reporter.add_author_error(Span { start: @position(), end: @position() }, message)
}

// Like `report`, but the error covers the tokens from the checkpoint up to the next token. Any
// checkpoint of this parse will do, whichever nodes have been opened or closed since.
//
// No position gets two errors. So if it meets an earlier one, this one starts where that ends, or
// one token later if that one's span is empty.
//
// If it then covers a token, the kit's next error isn't taken for a follow-on error.
pub fn Parser.report_from(edit self, checkpoint: Checkpoint, message: Str) {
  require checkpoint.position <= @position()
  claim @position() == (old self).position() and @has_diagnostic_at(@position())
  claim @differs_only_in_diagnostics(old self)
  claim @has_reported(message, checkpoint.position, old self)

  // The error covers all of its mistake, unless an earlier one is about some of the same tokens.
  claim if checkpoint.position < @position() and (old self).has_no_error_from(checkpoint.position) {
    @reporter.diagnostics.last() is some(added)
      and added.span == Span { start: checkpoint.position, end: @position() }
  }

  @reporter.add_author_error(Span { start: checkpoint.position, end: @position() }, message)
}
