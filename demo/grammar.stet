// A parser for a small language:
//
//   statement  = "let" identifier "=" expression ";" | if | block | expression ";"
//   if         = "if" expression block ["else" (if | block)]
//   block      = "{" statement* "}"
//   expression = operand (("+" | "-" | "*") operand)*
//   operand    = "-" operand | (identifier | number | "(" expression ")") arguments*
//   arguments  = "(" [expression ("," expression)*] ")"
//
// A call whose callee is a bare number is parsed like any other, and then reported.
//
// Each function claims that it `continues`, which proves `Parser.list`'s claims for this grammar.
// A grammar of your own works without such claims.

import descent { ListShape, Parsed, default_depth_limit }
import ./lexer { Kind, Token }

pub type Syntax =
  | file
  | let_statement
  | if_statement
  | block
  | expression_statement
  | binary
  | negation
  | group
  | call
  | arguments

type Parser = descent.Parser<Token, Syntax>

const expression_starts: List<Kind> = [:identifier, :number, :open_paren, :minus]
const keywords: List<Kind> = [:let_keyword, :if_keyword]
const statement_starts: List<Kind> = expression_starts + keywords + [:open_brace]

// A parenthesis that's never closed ends at a semicolon, even in the condition of an `if`.
const paren_endings: List<Kind> = [:close_paren, :semicolon]

// The grammar never accepts a square bracket, but recovery can still skip what two of them enclose.
const pairs: List<(Kind, Kind)> = [
  (:open_paren, :close_paren),
  (:open_brace, :close_brace),
  (:open_square, :close_square),
]

// A keyword can only begin a statement, so a broken statement shouldn't swallow one, even between
// brackets. All other resuming points are local, since in a group they belong to something else.
const file_statements = ListShape<Kind> {
  description: "a statement",
  starts: statement_starts,
  until: [],
  resumes_locally: true,
  resume_at: keywords,
}

const block_statements = ListShape<Kind> { ..file_statements, until: [:close_brace] }

const argument_list = ListShape<Kind> {
  description: "an argument",
  starts: expression_starts,
  until: [:close_paren],
  separator: :comma,
  resumes_locally: true,
}

pub fn parse(tokens: [Token], depth_limit: Size = default_depth_limit) -> Parsed<Kind, Syntax> {
  var parser = Parser.new(tokens, depth_limit, pairs)
  parser.list(file_statements, statement)
  parser.finish(:file)
}

fn statement(edit parser: Parser) {
  claim parser.continues(old parser)

  match parser.peek() {
    some(:let_keyword) => let_statement(edit parser)
    some(:if_keyword) => if_statement(edit parser)
    some(:open_brace) => block(edit parser)
    else => expression_statement(edit parser)
  }
}

fn let_statement(edit parser: Parser) {
  claim parser.continues(old parser)

  marker = parser.open(resume_locally_at: [:semicolon])
  parser.advance()
  parser.expect_token(:identifier, followed_by: [:equals])
  parser.expect_token(:equals, followed_by: expression_starts)
  expression(edit parser)
  parser.expect_token(:semicolon, followed_by: statement_starts)
  parser.close(marker, :let_statement)
}

fn expression_statement(edit parser: Parser) {
  claim parser.continues(old parser)

  marker = parser.open(resume_locally_at: [:semicolon])
  expression(edit parser)
  parser.expect_token(:semicolon, followed_by: statement_starts)
  parser.close(marker, :expression_statement)
}

fn if_statement(edit parser: Parser) {
  claim parser.continues(old parser)

  marker = parser.open()
  spec opened = parser
  parser.advance()

  // This marker makes no node. It declares resuming points for just a part of the statement.
  before_else = parser.open(resume_locally_at: [:else_keyword, :open_brace])
  expression(edit parser)
  block(edit parser)
  parser.abandon(before_else)
  prove parser.continues(opened)

  if parser.eat(:else_keyword) {
    if parser.is_at(:if_keyword) { if_statement(edit parser) } else { block(edit parser) }
  }

  parser.close(marker, :if_statement)
}

// allow(may-not-terminate): each level accepts a token and opens a marker, which the kit limits.
fn block(edit parser: Parser) {
  claim parser.continues(old parser)

  marker = parser.open(resume_locally_at: [:close_brace])
  if parser.expect_token(:open_brace, followed_by: [:semicolon]) {
    parser.list(block_statements, statement)
    parser.expect_token(:close_brace)
  } else {
    // One statement stands in for the missing block. Accepting its end lets the next one start
    // afresh, with errors of its own.
    _ = parser.eat(:semicolon)
  }

  parser.close(marker, :block)
}

table precedence(kind: Kind) -> Int? {
  :plus or :minus => 1
  :star           => 2
  else            => none
}

// Parses operands, and the operators between them whose precedence is above `floor`.
fn expression(edit parser: Parser, floor: Int = 0) {
  claim parser.continues(old parser)

  start = parser.checkpoint()
  operand(edit parser)
  while parser.peek() is some(kind) and precedence(kind) is some(level) and level > floor {
    marker = parser.open_at(start)
    parser.advance()
    expression(edit parser, level)
    parser.close(marker, :binary)
  }
}

fn operand(edit parser: Parser) {
  claim parser.continues(old parser)

  if not parser.expect_start(expression_starts, "an expression") { return }
  start = parser.checkpoint()
  var is_bare_number = parser.is_at(:number)
  match parser.peek() {
    some(:minus) => negation(edit parser)
    some(:open_paren) => group(edit parser)
    else => parser.advance()
  }

  while parser.is_at(:open_paren) {
    invariant parser.continues(old parser)

    marker = parser.open_at(start)
    arguments(edit parser)
    parser.close(marker, :call)
    if is_bare_number { parser.report_from(start, "a number can't be called") }

    // The next callee is this call.
    is_bare_number = false
  }
}

fn negation(edit parser: Parser) {
  claim parser.continues(old parser)

  marker = parser.open()
  parser.advance()
  operand(edit parser)
  parser.close(marker, :negation)
}

fn group(edit parser: Parser) {
  claim parser.continues(old parser)

  marker = parser.open(resume_locally_at: paren_endings)
  parser.advance()
  expression(edit parser)
  parser.expect_token(:close_paren)
  parser.close(marker, :group)
}

// allow(may-not-terminate): each level accepts a token and opens a marker, which the kit limits.
fn arguments(edit parser: Parser) {
  claim parser.continues(old parser)

  marker = parser.open(resume_locally_at: paren_endings)
  parser.advance()
  parser.list(argument_list, expression)
  parser.expect_token(:close_paren)
  parser.close(marker, :arguments)
}
