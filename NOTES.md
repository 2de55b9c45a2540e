# Notes

## Rules that must always hold
1. Every token I pass in appears in the tree exactly once, in order, however broken the input is.
2. Recovery never skips an ordinary resuming point, and skips a local one only as part of a group that
   opened after it was declared.
3. A list always advances or stops, even if my item function consumes nothing.
4. No position gets more than one error: diagnostics are in order, none starts before the previous one
   ends, and no two start at the same position. Follow-on errors aren't reported.
5. Suppression never hides a mistake: whatever is missing or skipped lies within a diagnostic.
6. Input that matches my grammar, within the depth limit, gets no diagnostic, missing token or error node.
7. When recovery skips the opening bracket of a group that holds no ordinary resuming point, the whole
   group lands in one error node.
8. Parsing takes time roughly in proportion to the tokens, however the brackets nest or fail to pair,
   and however many kinds there are. This takes each list of kinds that I pass to a call to be short,
   apart from `pairs` and a marker's resuming points, since recovery compares each token that it skips
   with all of `starts` and `followed_by`.
9. Reporting an error of my own never changes the tree, or which token comes next.
10. If I use markers and checkpoints as documented, no input makes the parser panic, and a node that I
    open at a checkpoint holds just what came after it.

## Other rules that a user would notice

### Errors
- Rule 4 is about diagnostics, and not the tree. After `((1`, the tree has two missing `)` at the end,
  so that each node is complete, and there is one diagnostic.
- Whether an author's error covers a token is judged once, by the span that it's reported with. An empty
  one goes on suppressing the kit's errors even when it has grown over what they skip.

### Checkpoints
- A node is across a checkpoint only if it holds a token, a missing token or an error node from each
  side of it, since the input decides which nodes are empty. If only empty nodes lie between a checkpoint
  and the end of a node around it, the checkpoint is at that end. Failing that, the same goes for the
  node's start.
- `open_at` declares its local resuming points at the time of the call, and not at the checkpoint.
- `report_from` panics at another parse's checkpoint only if that's past the next token.

### Lists
- A list ends only at the end of the input, a token in its `until` or a resuming point. It skips any
  other token as an error, so input only matches it if one of those follows.
- Where an item may come next, a list takes a token that can begin one, even if an enclosing construct
  resumes at it. Where a separator was due, it's recorded as missing before such a token. But the list
  ends there if an enclosing construct resumes at the token, unless the list's own `resume_at` has it too.
- A list takes its separator even if an enclosing construct resumes at it, so that `f(g(,1))` has one
  error. With no item before it, that gives a missing item, even if trailing separators are allowed. So
  an empty list, or a trailing separator, can't be followed by that token.
- A list's `starts` aren't resuming points for the constructs inside it, unless they're also in its
  `resume_at`.
- If an item function consumes nothing, the list skips that token, with its group as in any other
  skipping. If the token is a resuming point, the list stops instead, unless it's the list's separator.

### The depth limit
- The too-deep diagnostic starts at the token that was accepted. If an error that suppresses the kit's
  ends just before that token, it only lengthens that one, and no message mentions the limit.
- Past the limit, the grammar sees the end of the input, so that construct's closing bracket is recorded
  as missing. Later errors aren't silenced, since that would hide real mistakes. So the bracket that's
  left over can cause another, unless it's skipped with its group.
- Past the limit, recovery still skips real tokens, and `advance` still accepts them. Skipping hides the
  input as accepting does, but its diagnostic says what was expected.

### The demo
- It refuses only the call whose callee is the number itself, so `1(2)(3);` has one error.
- A block with no `{` accepts the `;` at which the search for one stopped. So what follows gets its own
  errors, and an `else` there belongs to the `if`.
- A `(` that's never closed ends at a `;` in the condition of an `if`, as it does in any other statement.
