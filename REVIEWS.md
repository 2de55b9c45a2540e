# Reviews

## 2027-01-07, at eace0da

### What was tried
- The ticket's eight cases, and the README's examples of recovery in the demo. All are as stated.
- 311,000 inputs to the demo's grammar: every run of up to four tokens, generated programs with up
  to three edits, and junk near the depth limit. Tokens stayed in order, diagnostics stayed apart,
  and no keyword was skipped. Against a separate strict parser, correct input got no fault, and the
  first mistake always lay within a diagnostic. The only differences are those listed for the owner.
- Ten shapes of input at up to five million tokens, which took under 0.7 s each and grew in
  proportion. Copying, outlining and dropping a tree that's two million levels deep.
- Small grammars with errors side by side, after junk, twice from one checkpoint and on empty
  input, and with two checkpoints in use at once.

### Bug: `open_at` panics at a checkpoint where an earlier node ends, depending on the input
```stet
first = parser.checkpoint()
parser.expect_token('a', followed_by: ['b'])
second = parser.checkpoint()
parser.close(parser.open_at(first), "left")
parser.expect_token('b')
parser.close(parser.open_at(second), "right")
```
- **Input:** the tokens `? a b`.
- **Right answer:** `(root (left <error ?> a) (right b))`, with `expected a` at 0..1. README.md and
  `open_at`'s comment allow a checkpoint while the same markers are open, unless a node has been made
  *across* it. `left` ends at `second`, and has nothing that comes after it.
- **What it did:** it panicked with "the checkpoint isn't in the innermost node". So does `? b`. But
  `a b`, `b`, `a` and `a ? b` all give the right tree, so such a grammar can pass its author's tests
  and then crash on a stray token. Wrapping some modifiers before their declaration has this shape.
- **It can also give a wrong tree, with no panic.** Expect `a` twice before `second`. After `left`,
  expect `b` with `followed_by: ['c']`, and then `c`. The tokens `a a c` give
  `(root (left a a) <missing b> (right c))`, though the missing `b` came after `second` and belongs
  in `right`. The correct input `a a b c` panics.

### For the owner to decide
README.md or NOTES.md describes the first three, so they aren't counted as bugs.

1. **An author's error can miss its mistake altogether, even if it shares no token with another.**
   The ticket's span is the tokens from the checkpoint, but a diagnostic's end counts as one of its
   positions (the open question in NOTES.md).
   - Take a list with no separator, whose item reports each `x` from a checkpoint. `x x x a` gives
     0..1, 2..2 and 3..3, where the ticket gives 0..1, 1..2 and 2..3. Two mistakes have no underline,
     and the last error points at the correct `a`. That's the fault that the ticket set out to cure.
   - In the demo, `$ 1(2);` says `a number can't be called` at 1:4, the `(`, and not at 1:3.
   - Those two could have the ticket's spans with no token in two errors. Nested ones couldn't:
     `1(2(3));` has the outer call's error at the `;`, and underlines nothing for it.
2. **An author's error hides a separate mistake that comes straight after it,** though the parser
   hadn't lost its place. `1(2) let y = 1;` never mentions the missing `;`. The error also grows
   over what's skipped next: if a grammar reports `x` and then finishes, `x a a a a` has just the
   author's message, over 0..5, and nothing says that four tokens were left over.
3. **An author's error is dropped if its construct ends in a syntax error.** `1(2;` gets only
   `expected ')'`, so the second mistake shows only once the first is mended.
4. **The demo's lines and columns are slow for many errors on one long line.** Case 5 takes 3.6 s
   through `report` in demo/main.stet, against 0.16 s with a line for each statement, and the time
   grows with the square. That's within the ticket's ten seconds, and the kit itself is linear.
