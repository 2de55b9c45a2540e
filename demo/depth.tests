// The demo at its depth limit, and beyond it.
import ./helpers { errors }

// Each block opens a marker and a list, so 500 of them reach the default limit.
test "the brace that goes past the depth limit is where the error starts" {
  expect errors(`{`.repeat(500)) == [`500..500: expected '}'`]
  expect errors(`{`.repeat(501)) == ["500..501: nested more than 1000 levels deep"]
}

test "blocks beyond the depth limit are one error, and a later mistake is still reported" {
  source = `{ a; `.repeat(600) + `b; } `.repeat(600) + "let y = ;"
  expect errors(source)
    == ["1498..2102: nested more than 1000 levels deep", "3603..3603: expected an expression"]
}

test "correct statements below hundreds of unclosed blocks can be too deep" {
  source = `{`.repeat(496) + `g(b); if 1 { } else { if 1 { let x = 1; } else { } } h(c d);`
  expect errors(source).first() == "510..515: nested more than 1000 levels deep"
}
