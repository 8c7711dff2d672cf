table Piece  | text: Str {
  letter     | "a"
  blank      | "_"
  tab        | "\t"
  newline    | "\n"
  carriage   | "\r"
  wide       | "名"
  accent     | "\u{301}"
  order_mark | "\u{feff}"
  new_page   | "\u{c}"
  emoji      | "👩"
  joiner     | "\u{200d}"
}

test "a sheet gives back the text that it was made from" (pieces: List<Piece>, rest: Text) {
  text = pieces.map(piece => piece.text).join("") + rest
  expect Sheet(text).text() == text
}

test "tabs, wide characters and accents take the columns that they do on a screen" {
  columns = Sheet("\u{feff}e\u{301}名\t_\r\n").rows[0].columns
  expect columns == ["e\u{301}", "名", "", "\t", "", "", "", "", "_"]
}

test "writing replaces columns and not bytes" {
  var sheet = Sheet("é: ____ x\r\nend")
  sheet.write(0, 3, ["名", "", "ü"])
  expect sheet.text() == "é: 名ü_ x\r\nend"
}
