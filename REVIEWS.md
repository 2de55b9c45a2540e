# Reviews

## 2027-01-07, at eace0da

### What was tried
- The ticket's eight cases, and the README's examples of recovery in the demo. All are as stated.
- 311,000 inputs to the demo's grammar: every run of up to four tokens, generated programs with up
  to three edits, and junk near the depth limit. Tokens stayed in order, diagnostics stayed apart,
  and no keyword was skipped. Against a separate strict parser, correct input got no fault, and the
  first mistake always lay within a diagnostic. The only differences are those listed for the owner.
- Ten shapes of input at up to five million tokens, which took under 0.7 s each and grew in
  proportion. Copying, outlining and dropping a tree that's two million levels deep.
- Small grammars with errors side by side, after junk, twice from one checkpoint and on empty
  input, and with two checkpoints in use at once.

### Bug: `open_at` panics at a checkpoint where an earlier node ends, depending on the input
```stet
first = parser.checkpoint()
parser.expect_token('a', followed_by: ['b'])
second = parser.checkpoint()
parser.close(parser.open_at(first), "left")
parser.expect_token('b')
parser.close(parser.open_at(second), "right")
```
- **Input:** the tokens `? a b`.
- **Right answer:** `(root (left <error ?> a) (right b))`, with `expected a` at 0..1. README.md and
  `open_at`'s comment allow a checkpoint while the same markers are open, unless a node has been made
  *across* it. `left` ends at `second`, and has nothing that comes after it.
- **What it did:** it panicked with "the checkpoint isn't in the innermost node". So does `? b`. But
  `a b`, `b`, `a` and `a ? b` all give the right tree, so such a grammar can pass its author's tests
  and then crash on a stray token. Wrapping some modifiers before their declaration has this shape.
- **It can also give a wrong tree, with no panic.** Expect `a` twice before `second`. After `left`,
  expect `b` with `followed_by: ['c']`, and then `c`. The tokens `a a c` give
  `(root (left a a) <missing b> (right c))`, though the missing `b` came after `second` and belongs
  in `right`. The correct input `a a b c` panics.

### For the owner to decide
README.md or NOTES.md describes the first three, so they aren't counted as bugs.

1. **An author's error can miss its mistake altogether, even if it shares no token with another.**
   The ticket's span is the tokens from the checkpoint, but a diagnostic's end counts as one of its
   positions (the open question in NOTES.md).
   - Take a list with no separator, whose item reports each `x` from a checkpoint. `x x x a` gives
     0..1, 2..2 and 3..3, where the ticket gives 0..1, 1..2 and 2..3. Two mistakes have no underline,
     and the last error points at the correct `a`. That's the fault that the ticket set out to cure.
   - In the demo, `$ 1(2);` says `a number can't be called` at 1:4, the `(`, and not at 1:3.
   - Those two could have the ticket's spans with no token in two errors. Nested ones couldn't:
     `1(2(3));` has the outer call's error at the `;`, and underlines nothing for it.
2. **An author's error hides a separate mistake that comes straight after it,** though the parser
   hadn't lost its place. `1(2) let y = 1;` never mentions the missing `;`. The error also grows
   over what's skipped next: if a grammar reports `x` and then finishes, `x a a a a` has just the
   author's message, over 0..5, and nothing says that four tokens were left over.
3. **An author's error is dropped if its construct ends in a syntax error.** `1(2;` gets only
   `expected ')'`, so the second mistake shows only once the first is mended.
4. **The demo's lines and columns are slow for many errors on one long line.** Case 5 takes 3.6 s
   through `report` in demo/main.stet, against 0.16 s with a line for each statement, and the time
   grows with the square. That's within the ticket's ten seconds, and the kit itself is linear.

## 2027-01-07, a second review, at dff146b
No code has changed since the review above, so its bug and its four questions still stand.

### What was tried
- The kit from a separate project, with kinds that are text or carry a value, node kinds that are
  records, and the README's example through `stet release`. All work. An item function that can fail
  is refused when it's compiled, so it can't leave a list open.
- Correct input at, just past and far past the depth limit, in nine shapes, and at low limits.
- Time with 999 different resuming points open, and with a wide list before a long chain, at 240,000
  and 800,000 tokens. It grew in proportion, except in the bug below.
- The tests as JavaScript and as Wasm, where all that can run there pass. In JavaScript, parsing,
  walking, outlining and copying up to 1.6 million tokens, or a tree that's 200,000 levels deep.
- The demo's lines and columns on 3,000 generated sources with CR LF, tabs, multi-byte characters
  and names that begin like keywords. All were right. Empty and invalid UTF-8 sources work too.

### Bug: recovery takes quadratic time if kinds carry a value, such as a tag's name
```stet
type Kind = start_tag | end_tag(Int) | open_brace | close_brace

var parser = Parser.new(tokens, pairs: [(:open_brace, :close_brace)])
while parser.is_at(:start_tag) {
  end = Kind.end_tag(tokens[parser.position()].name)
  marker = parser.open(resume_at: [end])
  parser.advance()
  parser.expect_token(end, followed_by: [:start_tag])
  parser.close(marker, "element")
}
```
- **Input:** n start tags with different names, each followed by `{`, then their n end tags in the
  same order, and then n of `}`. For n = 3, that's `<0> { <1> { <2> { </0> </1> </2> } } }`.
- **Right answer:** some tens of milliseconds. Rule 8 in NOTES.md says that time is roughly in
  proportion to the tokens, "however the brackets nest or fail to pair", and nothing limits how many
  kinds there are. A kind has to carry the name if an element is to resume only at its own end tag.
- **What it did,** in an optimized build:

  | Tokens | Different names | One name throughout | Different names, no `pairs` |
  |-|-|-|-|
  | 80,000 | 1.7 s | 0.009 s | 0.004 s |
  | 160,000 | 6.6 s | 0.010 s | 0.005 s |
  | 320,000 | 28 s | 0.017 s | 0.009 s |
  | 640,000 | 105 s | 0.040 s | 0.034 s |

- **How much it matters:** nobody would type this by accident, and the demo, whose kinds are fixed,
  isn't affected. But a crafted file can stall such a parser for minutes. The depth limit doesn't
  help, since only one marker is ever open.

### For the owner to decide
These follow from rules in README.md or NOTES.md, so they aren't counted as bugs.

1. **One value that's too deep can cost the rest of the file, and hide its mistakes.** Give the
   README's example `[`, a `1` inside 500 more pairs of brackets, `,[1]` 1,000 times, and `,[]]`.
   The `]` that's left over closes each enclosing array one bracket early. So the last 4,004 tokens
   are one error node, with `expected the end of the input`, and the empty array isn't reported.
   With 499 pairs, it is. NOTES.md allows for a second error, but it also says that going too deep
   shouldn't "hide real mistakes in the rest of the file".
2. **Going too deep once can give hundreds of errors.** In the demo, `if a { ` 1,000 times, `b;` and
   the 1,000 `}` give 377 diagnostics, as the limit is reported again for later `if`s. The first is
   just after the 250th `if a {`, since each takes four of the 1,000 levels.
3. **Two bracket mistakes that are far apart can put an error on every correct line between them.**
   In the demo, take `f(a;`, then 1,000 lines of `g(b);`, and then `h(c));`. The unclosed `(` and the
   stray `)` make a group, in which `;` is no resuming point. That gives 1,001 diagnostics that say
   `expected ','`, and the 1,002 statements become one. Either mistake alone gives one diagnostic.
   An editor could meet this while a call is half typed, if no keyword lies between the two.
4. **In the demo, an `if` with no block yet swallows the statements after it,** up to a keyword or a
   brace. `if a`, then those 1,000 lines and `h(c d);`, gives only `expected '{'`, and all 1,001
   statements are in one error node. The spec's aim is a useful tree while a statement is half typed.
