# descent

A kit for hand-written recursive parsers that have to make a useful tree from half-typed input. You
write ordinary functions over your own tokens, and mark where nodes begin and end and which tokens
each construct can resume at. On a mismatch, the kit records a missing token or gathers unexpected
ones into an error node. You always get a complete tree, and diagnostics without follow-on errors.

Add it to a Stet project with `stet add DIR local/descent`, where DIR is this folder.

## An example

This parses nested arrays of digits, in which each character is a token.

```stet
import local/descent { ListShape }

data Token { character: Char }

Token is descent.Token {
  fn kind(self) -> Char {
    if @character.is_digit() { '0' } else { @character }
  }
}

type Syntax = document | array
type Parser = descent.Parser<Token, Syntax>

const value_starts: List<Char> = ['0', '[']

const values = ListShape<Char> {
  description: "a value",
  starts: value_starts,
  until: [']'],
  separator: ',',
}

// allow(may-not-terminate): each level accepts a token and opens a marker, which the kit limits.
fn value(edit parser: Parser) {
  if not parser.expect_start(value_starts, "a value") { return }
  if parser.eat('0') { return }

  marker = parser.open(resume_at: [']'])
  parser.expect_token('[')
  parser.list(values, value)
  parser.expect_token(']')
  parser.close(marker, :array)
}

fn main() {
  tokens = "[1?,[2,".char_list().map(character => Token { character })
  var parser = Parser.new(tokens)
  value(edit parser)
  parsed = parser.finish(:document)

  Console.print(parsed.root.outline(index => "{tokens[index].character}"))
  for diagnostic in parsed.diagnostics {
    Console.print("token {diagnostic.span.start}: {diagnostic.problem}")
  }
}
```
```text
(document (array [ 1 <error ?> , (array [ 2 , <missing a value> <missing ]>) <missing ]>))
token 2: expected ,
token 7: expected a value
```

demo/ has a larger grammar, with statements, blocks, calls and operator precedence, and turns its
diagnostics into lines and columns. Build it with `stet build demo/main.stet -o tmp/demo`, and run
`tmp/demo 'let x = f(1, ;'`.

## The parser's calls

| Call | What it does |
|-|-|
| `Parser.new(tokens, depth_limit)` | Starts a parse. The limit is optional. |
| `peek(ahead)`, `is_at(kind)`, `is_at_any(kinds)`, `is_at_end()` | Look at the kinds that are coming. For a token's text, use `tokens` and `position()`. |
| `advance()`, `eat(kind)` | Accept the next token: whatever it is, or only if it's of that kind. |
| `open(resume_at)` | Begins a node, and declares resuming points that last until it ends. |
| `close(marker, kind)`, `abandon(marker)` | End the innermost marker, with or without making a node. |
| `checkpoint()`, `open_at(checkpoint, resume_at)` | Begin a node before what's already parsed, as for a binary operator. |
| `expect_token(kind, followed_by)` | Accepts that token, and recovers if something else is next. |
| `expect_start(starts, description, followed_by)` | Recovers in the same way, but leaves the token for you to parse. |
| `list(shape, parse_item)` | Parses repeated items, with or without a separator. `ListShape` has the options. |
| `report(message)` | Adds an error of your own. |
| `finish(kind)` | Returns the root and the diagnostics. Leftover tokens go in an error node. |

A `Node` has a `kind`, a `span` and `children`. Each child is a `:token(index)`, a `:missing(…)`, an
`:error(span)` of skipped tokens, or another `:node(…)`. Spans and positions are indexes into your
tokens, so keep white space and comments in those or between their offsets. `node.walk` visits a
tree without recursion, which matters since a long chain of operators makes a very deep one.

## How it recovers

1. It skips tokens until it reaches the one that you want, one of `followed_by`, a resuming point of
   any open construct, or the end. The skipped tokens, if any, become an error node.
2. If it hasn't reached the one that you want, it records that as missing.
3. It reports one diagnostic, and no more until your grammar accepts a token. Anything else that's
   skipped before then is added to that diagnostic's span.

So declare closing brackets, terminators and statement keywords with `resume_at`. Give `followed_by`
what comes just after a token, so that leaving the token out doesn't cost its neighbors.

Input that nests more than `depth_limit` markers and lists deep, 1000 by default, gets a diagnostic
and doesn't overflow the stack. That needs each of your recursions to open a marker or a list, and
to go deeper only after it has seen a token. Lower the limit where stacks are small, as in a browser.

A marker that you neither close nor abandon is a compile error. Closing markers out of order, using
a checkpoint outside its node, or calling `advance` at the end is a bug in the grammar, and panics.

## What's proved

These hold for any input, and any order of calls:

- Every token is in the tree exactly once, in order, and each node holds just the tokens of its span.
- Recovery never skips a token that an open construct has declared as a resuming point. That's proved
  of each call but `list`, and of the step that makes all of a list's own moves. The short loop that
  declares a list's resuming points and repeats that step is only tested.
- Each item of a list begins after the last one did, and a list's step only gives up at the end, at
  a resuming point or past the depth limit. A whole list is proved to end for an item function that
  runs any script of calls other than `list` and `open_at`.
- Diagnostics are in order, and no two share a position. An error isn't reported if no token has been
  accepted since the last one.
- Every missing token and error node lies within a diagnostic.
- Within the depth limit, `expect_token` accepts the wanted token with no error if it's next.
- `expect_token`, `expect_start` and a list's step never panic, if your `kind` doesn't.

## What's only tested

Which node each token goes in, where recovery stops short of a resuming point, and what diagnostics
say are compared with a plain model, on generated grammars and input. The depth limit, `walk`,
`outline` and the panics above have example tests. The demo's grammar is tried on generated programs,
which get no errors when they're correct. test/large.stet parses inputs of a million tokens, which
took under 0.1 s each when it was written.
