test "a token's offset is that of its first byte" {
  expect tokenize(" let x1=f(é,\t20);").map(token => "{token.offset} {token.text}")
    == ["1 let", "5 x1", "7 =", "8 f", "9 (", "10 é", "12 ,", "14 20", "16 )", "17 ;"]
}
