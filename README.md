# descent

A kit for hand-written recursive parsers that have to make a useful tree from half-typed input. You
write ordinary functions over your own tokens, and mark where nodes begin and end and which tokens
each construct can resume at. On a mismatch, the kit records a missing token or gathers unexpected
ones into an error node. You always get a complete tree, and diagnostics without follow-on errors.

Add it to a Stet project with `stet add DIR local/descent`, where DIR is this folder.

## An example

This parses nested arrays of digits, in which each character is a token. An array can't be empty.

```stet
import local/descent { ListShape }

data Token { character: Char }

Token is descent.Token {
  fn kind(self) -> Char {
    if @character.is_digit() { '0' } else { @character }
  }
}

type Syntax = document | array
type Parser = descent.Parser<Token, Syntax>

const value_starts: List<Char> = ['0', '[']

const values = ListShape<Char> {
  description: "a value",
  starts: value_starts,
  until: [']'],
  separator: ',',
  resumes_locally: true,
}

// allow(may-not-terminate): each level accepts a token and opens a marker, which the kit limits.
fn value(edit parser: Parser) {
  if not parser.expect_start(value_starts, "a value") { return }
  if parser.eat('0') { return }

  start = parser.checkpoint()
  marker = parser.open(resume_locally_at: [']'])
  parser.expect_token('[')
  is_empty = parser.is_at(']')
  parser.list(values, value)
  parser.expect_token(']')
  parser.close(marker, :array)
  if is_empty { parser.report_from(start, "an array can't be empty") }
}

fn main() {
  tokens = "[1(3,4),[],[2,".char_list().map(character => Token { character })
  var parser = Parser.new(tokens, pairs: [('[', ']'), ('(', ')')])
  value(edit parser)
  parsed = parser.finish(:document)

  Console.print(parsed.root.outline(index => "{tokens[index].character}"))
  for diagnostic in parsed.diagnostics {
    Console.print("{diagnostic.span.start}..{diagnostic.span.end}: {diagnostic.problem}")
  }
}
```
```text
(document (array [ 1 <error ( 3 , 4 )> , (array [ ]) , (array [ 2 , <missing a value> <missing ]>) <missing ]>))
2..7: expected ,
8..10: an array can't be empty
14..14: expected a value
```

demo/ has a larger grammar, with statements, blocks, calls and operator precedence, and turns its
diagnostics into lines and columns. Build it with `stet build demo/main.stet -o tmp/demo`, and run
`tmp/demo 'let x = f(1, ;'`.

## The parser's calls

| Call | What it does |
|-|-|
| `Parser.new(tokens, depth_limit, pairs)` | Starts a parse. The limit and the pairs of brackets are optional. |
| `peek(ahead)`, `is_at(kind)`, `is_at_any(kinds)`, `is_at_end()` | Look at the kinds that are coming. For a token's text, use `tokens` and `position()`. |
| `advance()`, `eat(kind)` | Accept the next token: whatever it is, or only if it's of that kind. |
| `open(resume_at, resume_locally_at)` | Begins a node, and declares resuming points that last until it ends. |
| `close(marker, kind)`, `abandon(marker)` | End the innermost marker, with or without making a node. |
| `checkpoint()`, `open_at(checkpoint, resume_at, resume_locally_at)` | Begin a node before what's already parsed, as for a binary operator. |
| `expect_token(kind, followed_by)` | Accepts that token, and recovers if something else is next. |
| `expect_start(starts, description, followed_by)` | Recovers in the same way, but leaves the token for you to parse. |
| `list(shape, parse_item)` | Parses repeated items, with or without a separator. `ListShape` has the options. |
| `report(message)` | Adds an error of your own, in the gap before the next token. |
| `report_from(checkpoint, message)` | Adds one that covers the tokens from the checkpoint up to the next one. |
| `finish(kind)` | Returns the root and the diagnostics. Leftover tokens go in an error node. |

A token's kind has to be a type that can be a map's key, such as an integer, a character, text, or a
choice that carries those. A float can't. It can carry a value, such as an end tag's name. Time
stays in proportion to the tokens however many kinds there are.

A `Node` has a `kind`, a `span` and `children`. Each child is a `:token(index)`, a `:missing(…)`, an
`:error(span)` of skipped tokens, or another `:node(…)`. Spans and positions are indexes into your
tokens, so keep white space and comments in those or between their offsets. `node.walk` visits a
tree without recursion, which matters since a long chain of operators makes a very deep one. `==` does
recurse, and overflows a native stack at some 600,000 levels, so compare such trees by `walk`.

## How it recovers

1. It skips tokens until it reaches the one that you want, one of `followed_by`, a resuming point of
   any open construct, or the end. The skipped tokens, if any, become an error node.
2. If it hasn't reached the one that you want, it records that as missing.
3. It reports one diagnostic, and no more until your grammar accepts a token. Anything else that's
   skipped before then is added to that diagnostic's span.

So declare closing brackets, terminators and statement keywords as resuming points. Give
`followed_by` what comes just after a token, so that leaving the token out doesn't cost its
neighbors. Give every search somewhere near to stop. The demo's search for a missing `{` has
`followed_by: [:semicolon]`, so an `if` with no block yet costs one statement, and not all below it.

### Brackets

If you give `pairs`, recovery knows about *groups*. A group is an opening bracket, any run of groups
and of tokens that aren't brackets, and then the closing bracket of its pair. So `( [ ) ]` has none,
and `( ( a )` has only the inner one. A bracket in no group is like any other token.

Recovery stops at an opening bracket as it would at any token. If it skips one, it skips the whole
group, even if what you want is in there. But if the group holds an ordinary resuming point, at any
depth or as its closing bracket, it skips only the opening bracket and goes on looking.

### Ordinary or local?

| | Ordinary | Local |
|-|-|-|
| Declared by a marker's | `resume_at` | `resume_locally_at` |
| A list's `until` and separator | by default | with `resumes_locally: true` |
| A list's `resume_at` | always | never |
| Holds | everywhere | except between the brackets of a group that was next, or still ahead, when it was declared |
| In a group that recovery meets | keeps the group from being skipped whole | is skipped with the group |

Ask whether the token would still be yours if you saw it inside brackets that open later.

- **If not, make it local.** That suits separators, terminators and closing brackets. In the demo,
  `f(a, [b, c], d);` has one error, and `[b, c]` is one error node. With an ordinary comma, the call
  would take the one after `b`, and `]` would be a second error. An ordinary closing bracket keeps
  every group of its pair from being skipped whole.
- **If it's worth resuming at wherever it stands, make it ordinary.** That suits a keyword that only
  ever begins a statement. In the demo, `[a; let y = 1; ] z;` still has its `let` statement, at the
  price of an error for each bracket.

If a local point has to hold between a construct's own brackets, declare it or begin its list
*after* you accept the opening one. The closing bracket can be declared before or after, since it
isn't between them. A list itself heeds its `until` and separator wherever it meets them, except in
a group that's skipped whole.

### Errors of your own

Some mistakes show only once a construct has been parsed, such as the empty array above, or the
demo's `1(2, 3);`, which calls a number. Take a checkpoint before the construct, and give it to
`report_from` afterward. Any checkpoint of this parse will do, whichever nodes have been opened or
closed since, and you can go on using it. If no token has been passed since, it's just like `report`.

Your error is suppressed if no token has been accepted since the last error of any sort, so `1(2;`
gets only `expected ')'`. If it's reported and covers a token, the parser hasn't lost its place. So
it never grows, and the kit's next error gets its own diagnostic: `1(2) $;` also has `expected ';'`.
One with an empty span suppresses what follows, as in step 3.

No position gets two errors. So if yours meets an earlier one, it starts where that ends, or one
token later if that one's span is empty. In the demo, `a number can't be called` is at 1..5 in
`$ 1(2);`. In `1(2 3);` it's at 4..5, after `expected ','` at 3..3.

### Checkpoints

A node that you open at a checkpoint holds just what came after it. You can keep several
checkpoints, and open at them in any order. One stays good, on any input, while the same markers and
lists are open and no node has been made across it. A node that begins or ends there isn't across
it. Two checkpoints with nothing between them are one place.

### Limits and bugs in a grammar

Input that nests more than `depth_limit` markers and lists deep, 1000 by default, gets a diagnostic
and doesn't overflow the stack. That needs each of your recursions to open a marker or a list, and
to go deeper only if it has seen a token, which it then moves past. Brackets that are skipped don't
count. Lower the limit where stacks are small, as in a browser.

A marker that you neither close nor abandon is a compile error. Using a kind twice in `pairs`,
closing markers out of order, opening at a checkpoint while other markers or lists are open than when
it was taken, or calling `advance` at the end is a bug in the grammar, and panics. It's also a bug to
open at a checkpoint after `open_at` has made a node across it, or to use one from another parse, but
those panic only on some inputs.

## What's proved

These hold for any input, any pairs or none, and any order of calls. Unless a rule says so, it
doesn't rule out a panic.

- Every token is in the tree exactly once, in order, and each node holds just the tokens of its span.
- The groups that the parser finds are just those that are defined above.
- No call goes back, or skips an ordinary resuming point of an open construct. It skips a local one
  only inside a group that opened after it was declared, or as that group's closing bracket. The
  rest of the group needn't be skipped: in the demo, `f(a; b);` skips just the first `;`. For `list`,
  see below.
- An error node that has a group's opening bracket has the whole group, unless that holds an
  ordinary resuming point of a construct that was open.
- `expect_token` and `expect_start` skip what you want, or `followed_by`, only inside a group that
  they skip whole.
- Those two give up only at `followed_by`, at a resuming point that holds there, at the end, or
  beyond the depth limit. They then record something as missing.
- Diagnostics are in order, none starts before an earlier one ends, and no two start at the same
  position. No later call withdraws or shortens one.
- A mismatch in `expect_token` or `expect_start` gets one new diagnostic, and leaves the earlier ones
  as they are, if a token has been accepted since the last error, or that error was yours and covered
  a token. For a list, `finish` and the depth limit, that's only tested.
- `report` and `report_from` change nothing but the diagnostics, so not the tree or the next token.
  They leave the earlier diagnostics as they are, and add one with your message unless it would be a
  follow-on error. Its span runs up to the next token. For `report_from`, it starts at the
  checkpoint or at the last diagnostic's end, whichever is later, but past the start of that one, so
  it can be empty. If no earlier diagnostic is about any of its tokens, it covers them all.
- `finish` skips only the tokens that your grammar left.
- Every missing token and error node lies within a diagnostic, and so does the place where
  `expect_token` or `expect_start` met a mismatch.
- Within the depth limit, `expect_token` and `eat` accept the wanted token with no error if it's
  next. Opening and ending a marker adds no error.
- `peek`, `is_at`, `is_at_any` and `is_at_end` show the tokens that are coming. But once a token is
  accepted or skipped beyond the depth limit, they show none until the grammar is back within the
  limit. That never happens without a diagnostic.
- When a list looks for its next item, the one that it finds begins later than the last one did, and
  not at a token in `until`.
- That search, `expect_token` and `expect_start` never panic, if your `kind` doesn't.

What `list` does depends on its item function. These are proved for the demo's grammar and for every
scripted grammar, which is described below:

- Neither a list nor its items skip its `until`, its separator, its `resume_at`, or a resuming point
  of an enclosing construct. Local ones have the same exception as above, so an enclosing construct's
  can be skipped in a group that opened before the list began.
- It leaves the resuming points as it found them.
- It stops only at the end, at a resuming point, at its `until` or separator, or after a diagnostic
  beyond the depth limit.

A scripted grammar (proved.stet) is any nesting of the parser's calls, with choices by `peek`, lists
inside lists, local resuming points, abandoned markers and checkpoints that are used many times. It
can be of any depth, but a rule in it can't call itself, and it's done with a checkpoint before it
uses an earlier one. For each one, on any input:

- It ends, even if a list's item function consumes nothing.
- Input that matches it, within the depth limit, gets no diagnostic, missing token or error node.
  matching.stet says what matching means. The grammar mustn't report an error of its own, and each
  item has to have a token. A list has to be followed by one of `until`, the end, or a resuming point
  that the list doesn't take for itself. A list takes its separator. It also takes a token that can
  begin an item, if an item may come next or that kind is in its `resume_at`.

The proofs are made for the demo's tokens and the scripts', and not for yours. You needn't prove
anything to use the kit. To rely on a rule, claim it of your own function, and give each of your
parsing functions `claim parser.continues(old parser)`, as demo/grammar.stet does. Without that,
`list`'s claims aren't known for a recursive grammar, and your first proof can spend a few minutes
trying.

## What's only tested

Generated grammars are run on generated input, with and without pairs, and compared with a plain
model. That covers which node each token goes in, what diagnostics say, what a list records when its
input is wrong, and how parsing goes on past the depth limit. It also covers that a grammar which
uses its markers and checkpoints properly never panics, even if it reports from any earlier
checkpoint, and that one which opens at a checkpoint in another node always does. Other generated
grammars open at their checkpoints in any order, to see that each node holds just what came after its
checkpoint.

`walk`, `outline`, empty items and the panics above, such as for a kind that's used twice, have
example tests. The demo's grammar is tried on generated programs, which get no errors when they're
correct. Which calls it refuses, that a half-typed statement costs at most one of the correct ones
below it, that it ends, and that deep input doesn't overflow the stack, are only tested.

test/large.stet parses inputs of a million tokens, which take about 0.1 s each at most, with
brackets that nest deeply or fail to pair. test/many_kinds.stet parses as many with 250,000 different
names, in under a second each. That the time is in proportion to the input is only tested.
test/importer.sh runs the example above from a separate project, and sees that a forgotten marker
doesn't compile. slow/importer_proof.sh, which is run by hand, proves a user's claim there.
