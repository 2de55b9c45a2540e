test "the report has the tree, and then each error's line and column" {
  expect report("f(\n$)") == [
    "file",
    "  expression_statement",
    "    call",
    "      f",
    "      arguments",
    "        (",
    "        <error $>",
    "        )",
    "    <missing ';'>",
    "2:1: expected an argument",
    "2:3: expected ';'",
  ]
}
