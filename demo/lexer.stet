// The tokens of the demo's language. White space isn't a token: it lies between their offsets.

import descent

pub table Kind | spelling: Str {
  identifier   | ""
  number       | ""
  unknown      | ""
  let_keyword  | "let"
  if_keyword   | "if"
  else_keyword | "else"
  open_paren   | "("
  close_paren  | ")"
  open_brace   | `{`
  close_brace  | `}`
  open_square  | "["
  close_square | "]"
  comma        | ","
  semicolon    | ";"
  equals       | "="
  plus         | "+"
  minus        | "-"
  star         | "*"
}

// This is how a kind appears in an error message.
pub Kind is Shown {
  fn text(self) -> Text {
    if @spelling.is_empty() { @name } else { "'{@spelling}'" }
  }
}

// `offset` is in bytes.
pub data Token { kind: Kind, text: Str, offset: Size }

pub Token is descent.Token {
  fn kind(self) -> Kind { @kind }
}

const blank = ascii_set(" \t\r\n")
const digits = ascii_set("0123456789")
const name_characters = ascii_set_where(c => c is 'a'..='z' | 'A'..='Z' | '0'..='9' | '_')

pub fn tokenize(source: Str) -> List<Token> {
  var tokens = List<Token>(), offset = source.skip(0, blank)
  while source.decode_char(offset) is some((_, size)) {
    (end, other_kind) = if digits.has(source[offset]) {
      (source.skip(offset, digits), Kind.number)
    } else if name_characters.has(source[offset]) {
      (source.skip(offset, name_characters), Kind.identifier)
    } else {
      (offset + size, Kind.unknown)
    }

    text = source[offset..end]
    kind = Kind.all.first_where(each => each.spelling == text) else other_kind
    tokens.push(Token { kind, text, offset })
    offset = source.skip(end, blank)
  }

  tokens
}
