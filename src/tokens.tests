fn keys(text: Str) -> Text { split(text).map(token => token.key).join(" ") }

expect keys("1Sam. 3:4–10") == "1 sam . 3 : 4 – 10"
expect keys("'Sh’mot' Ya`akov Génesis") == "' shmot ' yaakov genesis"
expect keys("רש\"י בְּרֵאשִׁית\u{200f} 1") == "רשי בראשית 1"

expect split("a\u{a0}b \n c.").map(token => token.gap)
  == [:line_break, :space, :line_break, :touching]

expect split("`Gen 1` x").map(token => token.kind) == [:literal, :word]
expect split("`Gen\n1`").map(token => token.kind) == [:mark, :word, :number, :mark]

test "any text splits into tokens that don't overlap" (text: Text) {
  var end = 0
  for token in split(text) {
    expect end <= token.start < token.end <= text.size
    end = token.end
  }
}
