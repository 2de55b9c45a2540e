# Notes

## Open questions about the spec
- **Does a missing token in the tree count as an error?** We take "no position gets more than one
  error" to be about diagnostics. After `((1`, the tree has two missing `)` at the end, so that each
  node is complete, and there is one diagnostic.
- **How long does an error suppress the ones that follow?** Until the grammar accepts one token.
  Tokens that recovery skips don't count.
- **How deep may input nest?** The spec gives no limit, but a recursive parser with none overflows
  the stack on a long run of `(`, and then there is no tree. So there is a `depth_limit`, which is
  1000 unless the caller sets it. Going past it is a diagnostic, and the tree is still complete.
- **Should going too deep silence all later errors?** The kit doesn't know which tokens are brackets,
  so each closing bracket that's left over can cause a follow-on error. In the demo, 600 nested
  blocks that each end in `a;}` get 101 diagnostics. We report them, since silencing them would hide
  real mistakes in the rest of the file too.
- **Should a too-deep error replace the one just before it?** A position gets one error, and the first
  one wins. So if the limit is met straight after another error, no message mentions the limit.
- **Who gets a separator that an enclosing construct also resumes at?** The list does, even with no
  item before it, so that `f(g(,1))` has one error. But then an empty list, or a trailing separator,
  can't be followed by that token.

## Rules that must always hold
1. Every token I pass in appears in the tree exactly once, in order, however broken the input is.
2. Recovery never skips a token that an enclosing construct has declared as a resuming point.
3. A list always advances or stops, even if my item function consumes nothing.
4. No position gets more than one error, and follow-on errors aren't reported.
5. Suppression never hides a mistake: whatever is missing or skipped lies within a diagnostic.
6. Input that matches my grammar, within the depth limit, gets no diagnostic, missing token or error node.

## Other rules that a user would notice
- A wrong token in place of the wanted one gives both an error node and a missing token.
- Where an item may come next, a list takes a token that can begin one, even if an enclosing construct
  resumes at it.
- Where a separator was due, it's recorded as missing before such a token. But the list ends there if
  an enclosing construct resumes at the token, unless the list's own `resume_at` has it too.
- A list ends only at the end of the input, a token in its `until` or a resuming point. It skips any
  other token as an error, so input only matches it if one of those follows.
- A list's `starts` aren't resuming points for the constructs inside it, unless they're also in its
  `resume_at`.
- If an item function consumes nothing, the list skips that token. If the token is a resuming point,
  the list stops instead, unless it's the list's separator.
- A separator with no item before it gives a missing item, even if trailing separators are allowed.
- Past the depth limit, the grammar sees the end of the input, so that construct's closing bracket is
  recorded as missing. Each bracket that's left over can then cause another error further on.
- Past the depth limit, recovery still skips real tokens, and `advance` still accepts them. Skipping
  hides the input as accepting does, but its diagnostic says what was expected.
- The too-deep diagnostic starts at the token that was accepted. If another error ends just before
  that token, it counts as a follow-on error and only lengthens that one.
