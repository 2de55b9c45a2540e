test "the report has the tree, and then each error's line and column" {
  expect report("f(\n$)") == [
    "file",
    "  expression_statement",
    "    call",
    "      f",
    "      arguments",
    "        (",
    "        <error $>",
    "        )",
    "    <missing ';'>",
    "2:1: expected an argument",
    "2:3: expected ';'",
  ]
}

test "a line can end in CR LF, and a column counts characters" {
  expect report("a;\r\n\té b c;") == [
    "file",
    "  expression_statement",
    "    a",
    "    ;",
    "  <error é>",
    "  expression_statement",
    "    b",
    "    <missing ';'>",
    "  expression_statement",
    "    c",
    "    ;",
    "2:2: expected a statement",
    "2:6: expected ';'",
  ]
}
