#!/bin/sh
# Checks that the package's claims leave an importer nothing to prove about their own grammar, as a
# `proved require` under Parser.list would. It takes over a minute, so the gate doesn't run it. Run
# it from the project's top after changing a claim in lists.stet.
set -eu

. test/support/new_importer.sh

echo "A user can rely on a claim of the package's, with no claims on their own grammar."
block stet | sed '/^fn main/,$d' > src/main.stet
cat >> src/main.stet <<'END'
fn parse(tokens: [Token]) -> descent.Parsed<Char, Syntax> {
  claim every i in 1..result.diagnostics.size {
    result.diagnostics[i - 1].span.end <= result.diagnostics[i].span.start
  }

  var parser = Parser.new(tokens)
  value(edit parser)
  parser.finish(:document)
}

fn main() { Console.print("{parse([]).diagnostics.size}") }
END
stet prove
