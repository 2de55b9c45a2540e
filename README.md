# descent

This is a kit for writing a recursive parser by hand, in Stet, when its input may be half typed. An
editor needs a useful tree even while someone is in the middle of a statement, and the kit always
gives it one.

You write ordinary functions over your own tokens. They mark where nodes begin and end, and say which
tokens each construct can resume at after a mistake. Those tokens are its *resuming points*. When the
input doesn't match, the kit records a missing token, or gathers the unexpected ones into an error
node. At the end you get a complete tree and a list of diagnostics, which leaves out errors that only
follow from an earlier one.

## Writing a parser

1. Split your source into tokens, and give their type a `kind` method. The kit has no lexer, and looks
   only at kinds.
2. Write a function for each construct. It opens a marker with the construct's resuming points,
   expects its tokens, and closes the marker to make a node.
3. Make a `Parser` from the tokens, call your top function, and call `finish`.

This program parses nested arrays of digits, in which each character is a token. An array can't be
empty.

```stet
import local/descent { ListShape }

data Token { character: Char }

Token is descent.Token {
  fn kind(self) -> Char {
    if @character.is_digit() { '0' } else { @character }
  }
}

type Syntax = document | array
type Parser = descent.Parser<Token, Syntax>

const value_starts: List<Char> = ['0', '[']

const values = ListShape<Char> {
  description: "a value",
  starts: value_starts,
  until: [']'],
  separator: ',',
  resumes_locally: true,
}

// allow(may-not-terminate): each level accepts a token and opens a marker, which the kit limits.
fn value(edit parser: Parser) {
  if not parser.expect_start(value_starts, "a value") { return }
  if parser.eat('0') { return }

  start = parser.checkpoint()
  marker = parser.open(resume_locally_at: [']'])
  parser.expect_token('[')
  is_empty = parser.is_at(']')
  parser.list(values, value)
  parser.expect_token(']')
  parser.close(marker, :array)
  if is_empty { parser.report_from(start, "an array can't be empty") }
}

fn main() {
  tokens = "[1(3,4),[],[2,".char_list().map(character => Token { character })
  var parser = Parser.new(tokens, pairs: [('[', ']'), ('(', ')')])
  value(edit parser)
  parsed = parser.finish(:document)

  Console.print(parsed.root.outline(index => "{tokens[index].character}"))
  for diagnostic in parsed.diagnostics {
    Console.print("{diagnostic.span.start}..{diagnostic.span.end}: {diagnostic.problem}")
  }
}
```

To run it, make a project that uses the kit. DIR is the folder that holds this README.

```sh
stet new arrays tool empty
cd arrays
stet add DIR local/descent
```

Save the program as src/main.stet, and run `stet run src/main.stet`. It prints the tree, and then a
diagnostic for each of the input's three mistakes. Tokens are counted from 0, so the span 8..10 is
tokens 8 and 9, and 14..14 is the gap after the last one.

```text
(document (array [ 1 <error ( 3 , 4 )> , (array [ ]) , (array [ 2 , <missing a value> <missing ]>) <missing ]>))
2..7: expected ,
8..10: an array can't be empty
14..14: expected a value
```

demo/ has a larger grammar, with statements, blocks, calls and operator precedence, and turns its
diagnostics into lines and columns. From this folder, build it with
`stet build demo/main.stet -o tmp/demo`, and run `tmp/demo 'let x = f(1, ;'`.

## The parser's calls

| Call | What it does |
|-|-|
| `Parser.new(tokens, depth_limit, pairs)` | It starts a parse. The limit and the pairs of brackets are optional. |
| `peek(ahead)`, `is_at(kind)`, `is_at_any(kinds)`, `is_at_end()` | They look at the kinds that are coming. For a token's text, use `tokens` and `position()`. |
| `advance()`, `eat(kind)` | They accept the next token. `advance` takes any kind, and `eat` takes only that one. |
| `open(resume_at, resume_locally_at)` | It begins a node, and declares resuming points that last until the node ends. |
| `close(marker, kind)`, `abandon(marker)` | They end the innermost marker. Only `close` makes a node. |
| `checkpoint()`, `open_at(checkpoint, resume_at, resume_locally_at)` | They begin a node before what's already parsed, as for a binary operator. |
| `expect_token(kind, followed_by)` | It accepts that token, and recovers if something else is next. |
| `expect_start(starts, description, followed_by)` | It recovers in the same way, but leaves the token for you to parse. |
| `list(shape, parse_item)` | It parses repeated items, with or without a separator. `ListShape` has the options. |
| `report(message)` | It adds an error of your own, in the gap before the next token. |
| `report_from(checkpoint, message)` | It adds one that covers the tokens from the checkpoint up to the next token. |
| `finish(kind)` | It returns the root and the diagnostics. Leftover tokens go in an error node. |

A token's kind has to be a type that can be a map's key, such as an integer, a character, text, or a
choice that carries those. So a kind can carry a value, such as an end tag's name, and time stays in
proportion to the tokens however many kinds there are. A float can't be a kind, or part of one. Carry
its `bits()`, or leave the value in the token.

A `Node` has a `kind`, a `span` and `children`. Each child is a `:token(index)`, a `:missing(…)`, an
`:error(span)` of skipped tokens, or another `:node(…)`. Spans and positions are indexes into your
tokens, so keep white space and comments in those or between their offsets. `node.walk` visits a
tree without recursion, which matters since a long chain of operators makes a very deep one. `==` does
recurse, and overflows a native stack at some 600,000 levels, so compare such trees by `walk`.

## How it recovers

When the next token isn't the one that your grammar expects, the kit does three things.

1. It skips tokens until it reaches the one that you want, one of `followed_by`, a resuming point of
   any open construct, or the end. The skipped tokens, if any, become an error node.
2. If it hasn't reached the one that you want, it records that as missing.
3. It reports one diagnostic, and no more until your grammar accepts a token. Anything else that's
   skipped before then is added to that diagnostic's span.

So declare closing brackets, terminators and statement keywords as resuming points. Give
`followed_by` what comes just after a token, so that leaving the token out doesn't cost its
neighbors. Give every search somewhere near to stop. The demo's search for a missing `{` has
`followed_by: [:semicolon]`, so an `if` with no block yet costs one statement, and not all below it.

### Brackets

If you give `pairs`, recovery knows about *groups*. A group is an opening bracket, any run of groups
and of tokens that aren't brackets, and then the closing bracket of its pair. So `( [ ) ]` has none,
and `( ( a )` has only the inner one. A bracket in no group is like any other token.

Recovery stops at an opening bracket as it would at any token. If it skips one, it skips the whole
group, even if what you want is in there. But if the group holds an ordinary resuming point, at any
depth or as its closing bracket, it skips only the opening bracket and goes on looking.

### Ordinary or local?

There are two sorts of resuming point, which differ only in groups.

| | Ordinary | Local |
|-|-|-|
| Declared by a marker's | `resume_at` | `resume_locally_at` |
| A list's `until` and separator | by default | with `resumes_locally: true` |
| A list's `resume_at` | always | never |
| Holds | everywhere | except between the brackets of a group that was next, or still ahead, when it was declared |
| In a group that recovery meets | keeps the group from being skipped whole | is skipped with the group |

Ask whether the token would still be yours if you saw it inside brackets that open later.

- **If not, make it local.** That suits separators, terminators and closing brackets. In the demo,
  `f(a, [b, c], d);` has one error, and `[b, c]` is one error node. With an ordinary comma, the call
  would take the one after `b`, and `]` would be a second error. An ordinary closing bracket keeps
  every group of its pair from being skipped whole.
- **If it's worth resuming at wherever it stands, make it ordinary.** That suits a keyword that only
  ever begins a statement. In the demo, `[a; let y = 1; ] z;` still has its `let` statement, at the
  price of an error for each bracket.

If a local point has to hold between a construct's own brackets, declare it or begin its list
*after* you accept the opening one. The closing bracket can be declared before or after, since it
isn't between them. A list itself heeds its `until` and separator wherever it meets them, except in
a group that's skipped whole. To give a list more local points, put a marker around it.

### Errors of your own

Some mistakes show only once a construct has been parsed, such as the empty array above, or the
demo's `1(2, 3);`, which calls a number. Take a checkpoint before the construct, and give it to
`report_from` afterward. Any checkpoint of this parse will do, whichever nodes have been opened or
closed since, and you can go on using it. If no token has been passed since, it's just like `report`.

Your error is suppressed if no token has been accepted since the last error of any sort, so `1(2;`
gets only `expected ')'`. If it's reported and covers a token, the parser hasn't lost its place. So
it never grows, and the kit's next error gets its own diagnostic: `1(2) $;` also has `expected ';'`.
One with an empty span suppresses what follows, as in step 3.

No position gets two errors. So if yours meets an earlier one, it starts where that ends, or one
token later if that one's span is empty. In the demo, `a number can't be called` is at 1..5 in
`$ 1(2);`. In `1(2 3);` it's at 4..5, after `expected ','` at 3..3.

### Checkpoints

A node that you open at a checkpoint holds just what came after it. You can keep several
checkpoints, and open at them in any order. One stays good, on any input, while the same markers and
lists are open and no node has been made across it. A node that begins or ends there isn't across
it. Two checkpoints with nothing between them are one place.

### Deep input

Input that nests more than `depth_limit` markers and lists deep, 1000 by default, gets a diagnostic
and doesn't overflow the stack. That needs each of your recursions to open a marker or a list, and
to go deeper only if it has seen a token, which it then moves past. Brackets that are skipped don't
count. Lower the limit where stacks are small, as in a browser.

### Bugs in a grammar

A marker that you neither close nor abandon is a compile error. These are bugs too, and they panic:

- A kind is used twice in `pairs`. `Parser.new` refuses that on any input.
- Markers are closed out of order.
- `open_at` is called while other markers or lists are open than when its checkpoint was taken.
- `advance` is called at the end of the input.

It's also a bug to open at a checkpoint after `open_at` has made a node across it, or to use one from
another parse, but those panic only on some inputs.

## Known limits

- **One value that's too deep can put the rest of the file in an error node, or give hundreds of
  errors.** In the example above, a `]` that's left over closes each enclosing array one bracket early,
  and mistakes in what remains aren't reported. In the demo, 1,000 nested `if` blocks meet the limit
  again and again.
- **An unclosed bracket and a stray one far below it make a group, which can put an error on each line
  between them.** A local resuming point doesn't hold in there. So the demo reads `f(a; g(b); h(c));` as
  one statement, and expects a comma at each `;` in the brackets.
- **An error of your own is dropped if its construct ends in a syntax error.** The demo's `1(2;` gets
  only `expected ')'`, and the call of a number is reported once that's mended.
- **The demo's columns are slow for very many errors on one line.** That time grows with the square of
  the errors, though the kit's own doesn't.

## What's proved

Stet's prover has checked these promises for every input, with any pairs of brackets or none.

1. **No token is lost.** Every token is in the tree exactly once, in order, and each node holds just
   the tokens of its span.
2. **Recovery respects your resuming points.** It never skips an ordinary one. It skips a local one only
   in a group that opened after you declared it.
3. **No position gets two errors.** Diagnostics are in order, none starts before an earlier one ends,
   and no two start at the same position.
4. **Recovery is never silent.** Every missing token and error node lies within a diagnostic, and no
   later call withdraws or shortens one.
5. **A list always ends,** even if your item function consumes nothing.
6. **Correct input gets no errors.** It has no diagnostic, missing token or error node.

### The conditions

The proofs are made for the demo's tokens and for those of proved.stet, and not for yours. A promise is
about calls that return, so it doesn't rule out a panic unless it says so.

Promises 1 to 4 hold for any order of calls. In promise 2, the skipped token may be the group's closing
bracket, and the rest of the group needn't be skipped. In the demo, `f(a; b);` skips just the first `;`.

Promises 5 and 6 depend on your own functions, so they're proved for every *scripted grammar*. That's
any nesting of the parser's calls, as proved.stet defines it. It can choose by `peek`, put lists inside
lists, declare local resuming points, abandon markers and use a checkpoint many times. But a rule in it
can't call itself, and it has to be done with a checkpoint before it uses an earlier one. Every such
grammar ends, on any input.

In promise 6, input is correct if it matches the grammar, as matching.stet defines that. These things
have to be so:

- The input is within the depth limit, and the grammar reports no error of its own.
- Each item of a list has a token.
- Each list is followed by one of its `until`, by the end, or by a resuming point that the list doesn't
  take for itself. A list takes its separator. It also takes a token that can begin an item, if an item
  may come next or that kind is in its `resume_at`.

What `list` does also depends on its item function. So promise 2 for a list, and the details on `list`
below, are proved for the demo's grammar and for every scripted one.

You needn't prove anything to use the kit. To rely on a promise, claim it of your own function, and give
each of your parsing functions `claim parser.continues(old parser)`, as demo/grammar.stet does. Without
that, `list`'s claims aren't known for a recursive grammar, and your first proof can spend a few minutes
trying.

### The details of each call

These are proved too, on the same conditions.

**Looking and accepting.** No call goes back. `peek`, `is_at`, `is_at_any` and `is_at_end` show the
tokens that are coming. Within the depth limit, `expect_token` and `eat` accept the wanted token with no
error if it's next. Opening and ending a marker adds no error. `finish` skips only the tokens that your
grammar left.

**Deep input.** Once a token is accepted or skipped beyond the depth limit, your grammar sees no more
until it's back within the limit. That never happens without a diagnostic.

**Groups.** The parser finds just the groups that are defined above. An error node that has a group's
opening bracket has the whole group, unless that holds an ordinary resuming point of a construct that
was open.

**`expect_token` and `expect_start`.**
- They skip what you want, or `followed_by`, only inside a group that they skip whole.
- They give up only at `followed_by`, at a resuming point that holds there, at the end, or beyond the
  depth limit. They then record something as missing.
- The place where they meet a mismatch lies within a diagnostic. Unless it's a follow-on error, that's
  a new one, and the earlier ones stay as they are.
- They never panic, if your `kind` doesn't.

**`report` and `report_from`.**
- They change nothing but the diagnostics, and leave the earlier ones as they are.
- They add one with your message, unless it would be a follow-on error. Its span runs up to the next
  token.
- For `report_from`, it covers all the tokens since the checkpoint if no earlier diagnostic is about any
  of them. Otherwise it starts as "Errors of your own" describes, so it can be empty.

**`list`.**
- Its own `until`, separator and `resume_at` are respected as in promise 2, by the list and by its
  items. It leaves the resuming points as it found them.
- It stops only at the end, at a resuming point, at its `until` or separator, or after a diagnostic
  beyond the depth limit.
- Each item begins later than the last one did, and not at a token in `until`.
- Its search for the next item never panics, if your `kind` doesn't.

## What's only tested

Generated grammars are run on generated input, with and without pairs. Their answers are compared with a
plain model's, or with what the grammar's calls ought to have made. That tests these things:

- Each token goes in the right node, and each diagnostic has the right message.
- A list records the right things when its input is wrong.
- An error from a list, from `finish` or from the depth limit gets its own diagnostic, unless it's a
  follow-on error.
- Parsing goes on as described past the depth limit.
- A node that's opened at a checkpoint holds just what came after it, in whatever order you use them.
- A grammar that uses its markers and checkpoints properly never panics, even if it reports from any
  earlier checkpoint. One that opens at a checkpoint in another node always does.

`walk`, `outline`, empty items and the other bugs in a grammar have example tests.

The demo's grammar is tried on generated programs. It's only tested that it ends, that correct programs
get no errors, that it refuses the right calls, that deep input doesn't overflow the stack, and that a
half-typed statement costs at most one of the correct ones below it.

It's only tested that the time is in proportion to the input. test/large.stet parses inputs of a million
tokens, with brackets that nest deeply or fail to pair, in about 0.1 s each at most.
test/many_kinds.stet parses as many with 250,000 different names, in under a second each.

test/importer.sh runs the example above from a separate project, and sees that a forgotten marker
doesn't compile. slow/importer_proof.sh, which is run by hand, proves a user's claim there.

## Working on the kit

The parser's calls are in descent.stet, recovery.stet, lists.stet and reporting.stet, and the terms that
their claims use are in terms/. Each file of tests is named for its subject. NOTES.md has the rules that
must always hold, and the finer ones that this page leaves out. To check a change, run
`stet prove --thorough`, and then `stet test --thorough --scripts`.
