// Runs generated grammars on generated input, in the real parser and in a plain model of it. Both
// keep a log of what each call answered, and of what the grammar could see after it.
import ./descent { Checkpoint, ListShape, Marker, default_depth_limit }
import ./helpers { LetterParser, letter, parsed }

// With few kinds, the input and the grammar often name the same one.
type Kind = a | b | c | d | e

// A longer list would usually have every kind, and then recovery would skip nothing.
type Kinds = List<Kind> where it.size <= 3

data Shape {
  starts: List<Kind>,
  until: Kinds,
  separator: Kind?,
  resumes_locally: Bool,
  resume_at: Kinds,
  allows_empty: Bool,
  allows_trailing_separator: Bool,
}

// What's parsed between a marker's opening and its end.
data Construct {
  resume_at: Kinds,
  resume_locally_at: Kinds,
  inside: List<Rule>,
  is_abandoned: Bool,
}

// `chain` takes a checkpoint, runs its rules, and then opens each construct at that checkpoint.
// `advance_two` looks ahead only once, so it can accept a token after going past the depth limit.
// A checkpoint is also taken before every rule, and `report_from` counts back among all of those.
type Rule =
  | eat(Kind)
  | advance_two
  | expect_token(Kind, Kinds)
  | expect_start(List<Kind>, Kinds)
  | report
  | report_from(u8)
  | node(Construct)
  | chain(List<Rule>, List<Construct>)
  | list(Shape, List<Rule>)

type Log = List<Text>
type Pairs = List<(Kind, Kind)>

fn just(kind: Kind?) -> List<Kind> {
  if kind is some(it) { [it] } else { [] }
}

fn counting_back<Item: Copy + Owned>(items: [Item], steps: u8) -> Item {
  items[items.size - 1 - Int(steps) % items.size]
}

// What a run of the real parser has gathered so far. In a silent one, the rules report nothing.
data Trail { log: Log = [], checkpoints: List<Checkpoint> = [], is_silent: Bool = false }

fn view(parser: LetterParser) -> Text {
  ahead = [0, 1, 2].map(distance => "{parser.peek(distance) else '$'}").join("")
  tests = [parser.is_at_end(), parser.is_at('a'), parser.is_at_any(['b', 'c'])]
  "{parser.position()} {ahead} {tests}"
}

fn run_inside(
  edit parser: LetterParser,
  take marker: Marker,
  construct: Construct,
  edit trail: Trail,
) {
  run(edit parser, construct.inside, edit trail)
  if construct.is_abandoned { parser.abandon(marker) } else { parser.close(marker, "node") }
}

fn run(edit parser: LetterParser, rules: [Rule], edit trail: Trail) {
  for rule in rules {
    trail.checkpoints.push(parser.checkpoint())
    match rule {
      :eat(kind) => trail.log.push("{parser.eat(letter(kind))}")
      :advance_two => if parser.peek(1) is not none {
        parser.advance()
        parser.advance()
      }
      :expect_token(kind, follow) => {
        trail.log.push("{parser.expect_token(letter(kind), follow.map(letter))}")
      }
      :expect_start(starts, follow) => {
        is_found = parser.expect_start(starts.map(letter), "start", follow.map(letter))
        if is_found { parser.advance() }
        trail.log.push("{is_found}")
      }
      :report | :report_from(_) if trail.is_silent => {}
      :report => parser.report("wrong")
      :report_from(steps) => parser.report_from(counting_back(trail.checkpoints, steps), "bad")
      :node(construct) => {
        marker =
          parser.open(construct.resume_at.map(letter), construct.resume_locally_at.map(letter))
        run_inside(edit parser, marker, construct, edit trail)
      }
      :chain(first, constructs) => {
        start = parser.checkpoint()
        run(edit parser, first, edit trail)
        for construct in constructs {
          marker = parser.open_at(
            start,
            construct.resume_at.map(letter),
            construct.resume_locally_at.map(letter),
          )
          run_inside(edit parser, marker, construct, edit trail)
        }
      }
      :list(shape, item) => {
        list_shape = ListShape {
          description: "item",
          starts: shape.starts.map(letter),
          until: shape.until.map(letter),
          separator: shape.separator.map(letter),
          resumes_locally: shape.resumes_locally,
          resume_at: shape.resume_at.map(letter),
          allows_empty: shape.allows_empty,
          allows_trailing_separator: shape.allows_trailing_separator,
        }

        parser.list(list_shape, (edit inner) => run(edit inner, item, edit trail))
      }
    }

    trail.log.push(view(parser))
  }
}

// Every open declaration. Each local one has the position at which it was made.
data Resume { ordinary: List<Kind> = [], local: List<(Kind, Size)> = [] }

fn Resume.plus(self, ordinary: [Kind], local: [Kind], at: Size) -> Resume {
  Resume { ordinary: @ordinary + ordinary, local: @local + local.map(kind => (kind, at)) }
}

// The model writes the outline as it goes, and passes the resuming points down as an argument.
// `levels_left` is negative beyond the depth limit.
type Model {
  input: List<Kind>,
  pairs: Pairs,
  depth_limit: Size,
  levels_left: Int,
  at: Size = 0,
  outline: Text = "",
  errors: List<(Size, Size, Text)> = [],
  log: Log = [],
  checkpoints: List<Size> = [],
  is_suppressing: Bool = false,
  is_suppressing_own: Bool = false,
  is_cut_off: Bool = false,
}

// The grammar sees no more input once it's cut off, though recovery still does.
fn Model.visible(self) -> [Kind] {
  if @is_cut_off { [] } else { @input[@at..] }
}

fn Model.sees(self, kinds: [Kind]) -> Bool { @visible().first() is some(next) and kinds.has(next) }

fn Model.view(self) -> Text {
  ahead = (@visible().map(kind => kind.name).join("") + "$$$")[..3]
  "{@at} {ahead} {[@visible().is_empty(), @sees([:a]), @sees([:b, :c])]}"
}

fn Model.accept(edit self) {
  @outline.add(" {@input[@at].name}")
  if @levels_left < 0 {
    @complain("nested more than {@depth_limit} levels deep")
    @errors[@errors.size - 1].1 = @at + 1
    @is_cut_off = true
  } else {
    (@is_suppressing, @is_suppressing_own) = (false, false)
  }

  @at += 1
}

fn Model.enter(edit self) { @levels_left -= 1 }

fn Model.leave(edit self) {
  @levels_left += 1
  if @levels_left == 0 { @is_cut_off = false }
}

fn Model.complain(edit self, message: Str) {
  if not @is_suppressing { @errors.push((@at, @at, message)) }
  (@is_suppressing, @is_suppressing_own) = (true, true)
}

// Whether an error starts at this token, or covers it.
fn Model.has_error_at(self, position: Size) -> Bool {
  @errors.any(((start, end, _)) => start == position or start <= position < end)
}

// Widens a new error back towards the checkpoint, over positions that have no other error.
fn Model.complain_from(edit self, checkpoint: Size, message: Str) {
  if @is_suppressing_own { return }
  var start = @at
  while start > checkpoint and not @has_error_at(start - 1) { start -= 1 }

  @complain(message)
  @errors[@errors.size - 1].0 = start
  if start < @at { @is_suppressing = false }
}

fn Model.miss(edit self, what: Str) {
  @complain("expected {what}")
  @outline.add(" <missing {what}>")
}

// Returns the closing bracket of the group that opens here, if one does.
fn Model.closing(self, opening: Size) -> Size? {
  (_, closer) = try @pairs.first_where(pair => pair.0 == @input[opening])
  var at = opening + 1
  while @input.get(at) is some(kind) {
    if kind == closer { return at }
    is_bracket = @pairs.any(pair => pair.0 == kind or pair.1 == kind)
    at = 1 + if is_bracket { try @closing(at) } else { at }
  }

  none
}

// The kinds that are resuming points at the next token.
fn Model.resuming(self, resume: Resume) -> List<Kind> {
  var kinds = copy resume.ordinary
  for (kind, declared_at) in resume.local {
    var holds = true
    for opening in declared_at..@at {
      if @closing(opening) is some(closing) and @at < closing { holds = false }
    }

    if holds { kinds.push(kind) }
  }

  kinds
}

// Skips tokens until a resuming point or one of `stops`. For the first token, `first_stops` are
// used in their place.
fn Model.skip(edit self, what: Str, first_stops: [Kind], stops: [Kind], resume: Resume) {
  if @at == @input.size or (first_stops + @resuming(resume)).has(@input[@at]) { return }
  @complain("expected {what}")
  @outline.add(" <error")
  loop {
    group = copy @input[@at..(@closing(@at) else @at) + 1]
    skipped = if group.any(kind => resume.ordinary.has(kind)) { group[..1] } else { group[..] }
    for kind in skipped { @outline.add(" {kind.name}") }
    @at += skipped.size
    if @at == @input.size or (stops + @resuming(resume)).has(@input[@at]) { break }
  }

  @outline.add(">")
  @errors[@errors.size - 1].1 = @at
  if @levels_left < 0 { @is_cut_off = true }
}

fn Model.want(edit self, what: Str, kinds: [Kind], follow: [Kind], resume: Resume) {
  @skip(what, kinds + follow, kinds + follow, resume)
  @log.push("{@sees(kinds)}")
  if @sees(kinds) { @accept() } else { @miss(what) }
}

fn Model.chain(edit self, first: [Rule], constructs: [Construct], resume: Resume) {
  @outline.add(" (node".repeat(constructs.count(construct => not construct.is_abandoned)))
  @run(first, resume)
  for construct in constructs {
    @enter()
    @run(construct.inside, resume.plus(construct.resume_at, construct.resume_locally_at, @at))
    @leave()
    if not construct.is_abandoned { @outline.add(")") }
  }
}

fn Model.list(edit self, shape: Shape, item: [Rule], outer: Resume) {
  heeded = shape.until + just(shape.separator)
  resume = if shape.resumes_locally {
    outer.plus(shape.resume_at, heeded, @at)
  } else {
    outer.plus(heeded + shape.resume_at, [], @at)
  }

  starts = shape.starts
  var needs_item = not shape.allows_empty, is_after_item = false, tried_at = Set<Size>()
  @enter()
  loop {
    due = if is_after_item { shape.separator } else { none }
    if tried_at.has(@at) {
      @skip("item", heeded, heeded + starts, resume)
    } else {
      @skip(due?.name else "item", heeded + starts, heeded + starts, resume)
    }

    if @sees(shape.until) { break }
    if @sees(starts) and not tried_at.has(@at) and not @sees(just(due)) {
      if due is some(separator) {
        if @sees(@resuming(outer)) and not @sees(shape.resume_at) { break }
        @miss(separator.name)
      }

      tried_at.add(@at)
      @run(item, resume)
      (needs_item, is_after_item) = (false, true)
    } else if @sees(just(shape.separator)) {
      if not is_after_item { @miss("item") }
      @accept()
      (needs_item, is_after_item) = (not shape.allows_trailing_separator, false)
    } else {
      break
    }
  }

  if needs_item { @miss("item") }
  @leave()
}

fn Model.run(edit self, rules: [Rule], resume: Resume) {
  for rule in rules {
    @checkpoints.push(@at)
    match rule {
      :eat(kind) => {
        @log.push("{@sees([kind])}")
        if @sees([kind]) { @accept() }
      }
      :advance_two => if @visible().size >= 2 {
        @accept()
        @accept()
      }
      :expect_token(kind, follow) => @want(kind.name, [kind], follow, resume)
      :expect_start(starts, follow) => @want("start", starts, follow, resume)
      :report => @complain_from(@at, "wrong")
      :report_from(steps) => @complain_from(counting_back(@checkpoints, steps), "bad")
      :node(construct) => @chain([], [construct], resume)
      :chain(first, constructs) => @chain(first, constructs, resume)
      :list(shape, item) => @list(shape, item, resume)
    }

    @log.push(@view())
  }
}

fn expect_agreement(
  input: [Kind],
  rules: [Rule],
  depth_limit: Size = default_depth_limit,
  pairs: Pairs = [],
) {
  var model = Model { input, pairs, depth_limit, levels_left: depth_limit }
  model.run(rules, Resume {})
  model.skip("the end of the input", [], [], Resume {})
  errors = model.errors.map(((start, end, message)) => " | {start}..{end} {message}").join("")

  source = input.map(kind => kind.name).join("")
  var trail = Trail {}
  brackets = pairs.map(((opening, closing)) => (letter(opening), letter(closing)))
  outline =
    parsed(source, (edit parser) => run(edit parser, rules, edit trail), depth_limit, brackets)
  expect outline == "(root{model.outline}){errors}"
  expect trail.log == model.log
}

test "any grammar gives the model's tree and errors" (input: List<Kind>, rules: List<Rule>) {
  expect_agreement(input, rules)
}

test "any list inside a construct gives the model's tree and errors" (
  input: [Kind; 12],
  resume_at: Kinds,
  resume_locally_at: Kinds,
  shape: Shape,
  item: List<Rule>,
) {
  construct = Construct {
    resume_at,
    resume_locally_at,
    inside: [:list(shape, item)],
    is_abandoned: false,
  }

  expect_agreement(input, [:node(construct)])
}

// Generated rules seldom accept a token, and without one most reports would be suppressed.
test "errors from checkpoints among accepted tokens are the model's" (
  input: [Kind; 24],
  rounds: List<(Rule, u8)>,
) {
  var rules = List<Rule>()
  for (rule, steps) in rounds { rules.extend([rule, :advance_two, :report_from(steps)]) }
  expect_agreement(input, rules)
}

// Accepts two tokens after each rule, and can then report all that it has parsed since the last
// two.
fn kit_errors(input: [Kind], rules: [Rule], depth_limit: Size, is_reporting: Bool) -> List<Text> {
  outline = parsed(input.map(kind => kind.name).join(""), (edit parser) => {
    var trail = Trail { is_silent: true }
    for rule in rules {
      start = parser.checkpoint()
      run(edit parser, [rule], edit trail)
      if parser.peek(1) is none { continue }
      run(edit parser, [:advance_two], edit trail)
      if is_reporting { parser.report_from(start, "own") }
    }
  }, depth_limit)

  outline.split('|').map(part => copy part.trim()).filter(part => not part.ends_with("own"))
}

// This doesn't use the model, which shares the kit's idea of a follow-on error.
test "errors of the grammar's own that cover a token never hide or move one of the kit's" (
  input: [Kind; 24],
  rules: List<Rule>,
) {
  for depth_limit in [0, 1, default_depth_limit] {
    expect kit_errors(input, rules, depth_limit, is_reporting: true)
      == kit_errors(input, rules, depth_limit, is_reporting: false)
  }
}

// Generated grammars nest only a few levels deep, so the limit has to be low for them to meet it.
test "any grammar gives the model's tree and errors at a low depth limit" (
  input: [Kind; 24],
  rules: List<Rule>,
) {
  for depth_limit in 0..4 { expect_agreement(input, rules, depth_limit) }
}

test "any list gives the model's tree and errors at a low depth limit" (
  input: [Kind; 12],
  shape: Shape,
  item: List<Rule>,
) {
  for depth_limit in 0..3 { expect_agreement(input, [:list(shape, item)], depth_limit) }
}

// Input in which brackets often pair up, though a token by itself may be a bracket too.
type Piece = token(Kind) | plain | in_a_b(List<Piece>) | in_c_d(List<Piece>)

fn kinds_of(pieces: [Piece]) -> List<Kind> {
  pieces.flat_map(piece => match piece {
    :token(kind) => just(kind)
    :plain => just(:e)
    :in_a_b(inside) => just(:a) + kinds_of(inside) + just(:b)
    :in_c_d(inside) => just(:c) + kinds_of(inside) + just(:d)
  })
}

// Runs the rules from each of the first few tokens, so that they often begin inside a group.
fn expect_agreement_with_pairs(pieces: [Piece], rules: [Rule]) {
  input = kinds_of(pieces)
  for steps in 0..3 {
    all_rules = List<Rule>.filled(steps, :advance_two) + rules
    expect_agreement(input, all_rules, pairs: [(:a, :b)])
    expect_agreement(input, all_rules, pairs: [(:a, :b), (:c, :d)])
    expect_agreement(input, all_rules, depth_limit: steps, pairs: [(:c, :d)])
  }
}

test "any grammar gives the model's tree and errors, with pairs" (
  pieces: [Piece; 6],
  rules: List<Rule>,
) {
  expect_agreement_with_pairs(pieces, rules)
}

test "any list inside a construct gives the model's tree and errors, with pairs" (
  pieces: [Piece; 6],
  construct: Construct,
  shape: Shape,
  item: List<Rule>,
) {
  inside = construct.inside + [:list(shape, item)]
  expect_agreement_with_pairs(pieces, [:node(Construct { ..construct, inside })])
}
