// Runs generated grammars on generated input, in the real parser and in a plain model of it.
import ./descent { ListShape }
import ./helpers { LetterParser, parsed }

// With few kinds, the input and the grammar often name the same one.
type Kind = a | b | c | d | e

// A longer list would usually have every kind, and then recovery would skip nothing.
type Kinds = List<Kind> where it.size <= 3

data Shape {
  starts: List<Kind>,
  until: Kinds,
  separator: Kind?,
  resume_at: Kinds,
  allows_empty: Bool,
  allows_trailing_separator: Bool,
}

type Rule =
  | eat(Kind)
  | expect_token(Kind, Kinds)
  | expect_start(List<Kind>, Kinds)
  | report
  | node(Kinds, List<Rule>)
  | node_after(List<Rule>, Kinds, List<Rule>)
  | list(Shape, List<Rule>)

fn letter(kind: Kind) -> Char { kind.name.char_list()[0] }

fn just(kind: Kind?) -> List<Kind> {
  if kind is some(it) { [it] } else { [] }
}

fn run(edit parser: LetterParser, rules: [Rule]) {
  for rule in rules {
    match rule {
      :eat(kind) => _ = parser.eat(letter(kind))
      :expect_token(kind, follow) => parser.expect_token(letter(kind), follow.map(letter))
      :expect_start(starts, follow) => {
        if parser.expect_start(starts.map(letter), "start", follow.map(letter)) { parser.advance() }
      }
      :report => parser.report("wrong")
      :node(resume_at, inside) => {
        marker = parser.open(resume_at.map(letter))
        run(edit parser, inside)
        parser.close(marker, "node")
      }
      :node_after(first, resume_at, rest) => {
        start = parser.checkpoint()
        run(edit parser, first)
        marker = parser.open_at(start, resume_at.map(letter))
        run(edit parser, rest)
        parser.close(marker, "node")
      }
      :list(shape, item) => {
        list_shape = ListShape {
          description: "item",
          starts: shape.starts.map(letter),
          until: shape.until.map(letter),
          separator: shape.separator.map(letter),
          resume_at: shape.resume_at.map(letter),
          allows_empty: shape.allows_empty,
          allows_trailing_separator: shape.allows_trailing_separator,
        }

        parser.list(list_shape, (edit inner) => run(edit inner, item))
      }
    }
  }
}

// The model writes the outline as it goes, and passes the resuming points down as an argument.
type Model {
  input: List<Kind>,
  at: Size = 0,
  outline: Text = "",
  errors: List<(Size, Size, Text)> = [],
  is_suppressing: Bool = false,
}

fn Model.sees(self, kinds: [Kind]) -> Bool { @at < @input.size and kinds.has(@input[@at]) }

fn Model.accept(edit self) {
  @outline.add(" {@input[@at].name}")
  @at += 1
  @is_suppressing = false
}

fn Model.complain(edit self, message: Str) {
  if not @is_suppressing { @errors.push((@at, @at, message)) }
  @is_suppressing = true
}

fn Model.miss(edit self, what: Str) {
  @complain("expected {what}")
  @outline.add(" <missing {what}>")
}

// Skips tokens until one of `stops`. The first one is skipped unless it's one of `first_stops`.
fn Model.skip(edit self, what: Str, first_stops: [Kind], stops: [Kind]) {
  if @at == @input.size or @sees(first_stops) { return }
  @complain("expected {what}")
  @outline.add(" <error")
  loop {
    @outline.add(" {@input[@at].name}")
    @at += 1
    if @at == @input.size or @sees(stops) { break }
  }

  @outline.add(">")
  @errors[@errors.size - 1].1 = @at
}

fn Model.want(edit self, what: Str, kinds: [Kind], resume: [Kind]) {
  @skip(what, kinds + resume, kinds + resume)
  if @sees(kinds) { @accept() } else { @miss(what) }
}

fn Model.node(edit self, first: [Rule], resume_at: [Kind], rest: [Rule], resume: [Kind]) {
  @outline.add(" (node")
  @run(first, resume)
  @run(rest, resume + resume_at)
  @outline.add(")")
}

fn Model.list(edit self, shape: Shape, item: [Rule], outer: [Kind]) {
  resume = outer + shape.until + just(shape.separator) + shape.resume_at
  starts = shape.starts
  var needs_item = not shape.allows_empty, is_after_item = false, tried_at = Set<Size>()
  loop {
    due = if is_after_item { shape.separator } else { none }
    if tried_at.has(@at) {
      @skip("item", resume, resume + starts)
    } else {
      @skip(due?.name else "item", resume + starts, resume + starts)
    }

    if @sees(shape.until) { break }
    if @sees(starts) and not tried_at.has(@at) and not @sees(just(due)) {
      if due is some(separator) { @miss(separator.name) }
      tried_at.add(@at)
      @run(item, resume)
      (needs_item, is_after_item) = (false, true)
    } else if @sees(just(shape.separator)) {
      if not is_after_item { @miss("item") }
      @accept()
      (needs_item, is_after_item) = (not shape.allows_trailing_separator, false)
    } else {
      break
    }
  }

  if needs_item { @miss("item") }
}

fn Model.run(edit self, rules: [Rule], resume: [Kind]) {
  for rule in rules {
    match rule {
      :eat(kind) => if @sees([kind]) { @accept() }
      :expect_token(kind, follow) => @want(kind.name, [kind], resume + follow)
      :expect_start(starts, follow) => @want("start", starts, resume + follow)
      :report => @complain("wrong")
      :node(resume_at, inside) => @node([], resume_at, inside, resume)
      :node_after(first, resume_at, rest) => @node(first, resume_at, rest, resume)
      :list(shape, item) => @list(shape, item, resume)
    }
  }
}

fn expect_agreement(input: [Kind], rules: [Rule]) {
  var model = Model { input }
  model.run(rules, [])
  model.skip("the end of the input", [], [])
  errors = model.errors.map(((start, end, message)) => " | {start}..{end} {message}").join("")

  source = input.map(kind => kind.name).join("")
  expect parsed(source, (edit parser) => run(edit parser, rules)) == "(root{model.outline}){errors}"
}

test "any grammar gives the model's tree and errors" (input: List<Kind>, rules: List<Rule>) {
  expect_agreement(input, rules)
}

test "any list inside a construct gives the model's tree and errors" (
  input: [Kind; 12],
  resume_at: Kinds,
  shape: Shape,
  item: List<Rule>,
) {
  expect_agreement(input, [:node(resume_at, [:list(shape, item)])])
}
