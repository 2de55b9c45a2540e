# Notes

## Open questions about the spec
- **Do floats count among the kinds that are numbers, and need no edit?** The ticket lets the kit use
  kinds as the keys of a map, and a float can't be one. So "numbers" is taken to mean integers. A kind
  that carries a float doesn't compile, and has to carry its `bits()` or leave the value in the token.

## Rules that must always hold
1. Every token I pass in appears in the tree exactly once, in order, however broken the input is.
2. Recovery never skips an ordinary resuming point, and skips a local one only as part of a group that
   opened after it was declared.
3. A list always advances or stops, even if my item function consumes nothing.
4. No position gets more than one error: diagnostics are in order, none starts before the previous one
   ends, and no two start at the same position. Follow-on errors aren't reported.
5. Suppression never hides a mistake: whatever is missing or skipped lies within a diagnostic.
6. Input that matches my grammar, within the depth limit, gets no diagnostic, missing token or error node.
7. When recovery skips the opening bracket of a group that holds no ordinary resuming point, the whole
   group lands in one error node.
8. Parsing takes time roughly in proportion to the tokens, however the brackets nest or fail to pair,
   and however many kinds there are.
9. Reporting an error of my own never changes the tree, or which token comes next.
10. If I use markers and checkpoints as documented, no input makes the parser panic, and a node that I
    open at a checkpoint holds just what came after it.

## Other rules that a user would notice

### Settled by the owner
- "No position gets more than one error" is about diagnostics. After `((1`, the tree has two missing
  `)` at the end, so that each node is complete, and there is one diagnostic.
- An error suppresses the ones that follow until the grammar accepts one token. Tokens that recovery
  skips don't count. But an author's error that was reported and covers a token suppresses only the
  author's next ones. The kit's next error gets its own diagnostic, and the author's span doesn't grow.
- If an error from a checkpoint meets an earlier one, the earlier one stays, and the new one covers only
  what's past it. It starts where that one ends, or one token later if that one's span is empty.
- Input may nest as deep as `depth_limit`, which is 1000 unless the caller sets it. Going past it is a
  diagnostic, and the tree is still complete.
- Going too deep doesn't silence later errors, since that would hide real mistakes in the rest of the
  file. So a closing bracket that's left over, and isn't skipped with its group, can cause another.
- A too-deep error doesn't replace the one just before it. So if the limit is met straight after
  an error that suppresses it, no message mentions the limit.
- A list gets its separator even if an enclosing construct also resumes at it, and even with no item
  before it, so that `f(g(,1))` has one error. So an empty list, or a trailing separator, can't be
  followed by that token.
- A list can't declare extra local resuming points: its `resume_at` is always ordinary. A marker around
  the list does that job.

### Checkpoints
- A node is across a checkpoint only if it holds a token, a missing token or an error node from each
  side of it. Empty nodes don't count, since the input decides which nodes are empty.
- So if only empty nodes lie between a checkpoint and the end of a node around it, the checkpoint is at
  that end. Failing that, the same goes for the node's start.

### Errors from a checkpoint
- Any checkpoint of this parse will do, any number of times, whichever nodes have been opened or closed
  since. One from another parse is a bug in the grammar, which panics only if it's past the next token.
- It's suppressed like any other error if no token has been accepted since the last one. So the demo's
  `1(2` gets only `expected ')'`.
- Whether it covers a token is judged once, by the span that it's reported with. An empty one goes on
  suppressing the kit's errors even when it has grown over what they skip.
- The demo refuses only the call whose callee is the number itself, so `1(2)(3);` has one error.

### Brackets
- A kind that's used twice in the pairs makes `Parser.new` panic, on any input.
- A group is an opening bracket, any run of groups and of tokens that aren't brackets, and the closing
  bracket of its pair. So a stray or mismatched bracket undoes every group that would be around it.
- A local resuming point doesn't hold between the brackets of a group that opens at or after the token
  that was next when it was declared. For `open_at`, that's the time of the call, not the checkpoint.
- Recovery stops at an opening bracket that it wants, that may follow, or that's a resuming point.
  Otherwise it skips the whole group, or just that bracket if the group holds an ordinary resuming point.
- A list whose separator and `until` are local still heeds them wherever it meets them, except in a
  group that's skipped whole.

### Recovery, lists and depth
- Rule 8 takes each list of kinds that's passed to a call to be short, apart from `pairs` and a marker's
  resuming points. Recovery compares each token that it skips with all of `starts` and `followed_by`.
- A wrong token in place of the wanted one gives both an error node and a missing token.
- Where an item may come next, a list takes a token that can begin one, even if an enclosing construct
  resumes at it.
- Where a separator was due, it's recorded as missing before such a token. But the list ends there if
  an enclosing construct resumes at the token, unless the list's own `resume_at` has it too.
- A list ends only at the end of the input, a token in its `until` or a resuming point. It skips any
  other token as an error, so input only matches it if one of those follows.
- A list's `starts` aren't resuming points for the constructs inside it, unless they're also in its
  `resume_at`.
- If an item function consumes nothing, the list skips that token, with its group as in any other
  skipping. If the token is a resuming point, the list stops instead, unless it's the list's separator.
- A separator with no item before it gives a missing item, even if trailing separators are allowed.
- Past the depth limit, the grammar sees the end of the input, so that construct's closing bracket is
  recorded as missing. Brackets that are skipped don't count towards the limit.
- Past the depth limit, recovery still skips real tokens, and `advance` still accepts them. Skipping
  hides the input as accepting does, but its diagnostic says what was expected.
- The too-deep diagnostic starts at the token that was accepted. If an error that suppresses the
  kit's ends just before that token, it counts as a follow-on error and only lengthens that one.

### The demo
- The search for a missing `{` stops at the next `;` that isn't in a skipped group. The block then
  accepts that `;`, so what follows gets its own errors, and an `else` there belongs to the `if`.
- A `(` that's never closed ends at a `;` in the condition of an `if`, as it does in any other statement.
