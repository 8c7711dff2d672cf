fn lines_of(widths: [Size]) -> Space {
  Space { slots: widths.map(end => Span { row: 0, start: 0, end }), kind: :lines }
}

fn fitted(space: Space, answer: Str) -> List<Text> {
  fit(space, answer).map(columns => columns.join(""))
}

test "an answer may fill its line, but not pass it" {
  expect fitted(lines_of([7]), "Ann Lee") == ["Ann Lee"]
  expect fitted(lines_of([6]), "Ann Lee") fails Misfit.too_long(7)
}

test "room is counted in columns" {
  expect fitted(lines_of([4]), "Zoe\u{308}y") == ["Zoe\u{308}y"]
  expect fitted(lines_of([4]), "山田") == ["山田"]
  expect fitted(lines_of([3]), "山田") fails Misfit.too_long(4)
}

test "an answer wraps between words, or between wide characters" {
  expect fitted(lines_of([7, 7, 7]), "one two three") == ["one two", "three", ""]
  expect fitted(lines_of([3, 9]), "appendix") == ["", "appendix"]
  expect fitted(lines_of([5, 5]), "東京都港区") fails Misfit.too_long(10)
  expect fitted(lines_of([5, 6]), "東京都港区") == ["東京", "都港区"]
  expect fitted(lines_of([5, 5]), "appendix") fails Misfit.too_long(8)
}

test "line breaks are kept where there's room for them" {
  expect fitted(lines_of([20, 20]), "1 High St\nLeeds") == ["1 High St", "Leeds"]
  expect fitted(lines_of([20]), "1 High St\nLeeds") == ["1 High St Leeds"]
}

test "a character that would disturb the form is refused" {
  expect fitted(lines_of([9]), "a\u{1b}b") fails Misfit.unprintable('\u{1b}')
  expect fitted(lines_of([9]), "\u{301}a") fails Misfit.unprintable('\u{301}')
  expect fitted(lines_of([9]), "a\u{202e}b") fails Misfit.unprintable('\u{202e}')
  expect fitted(lines_of([9]), "\u{fe0f}\u{93e}") fails Misfit.unprintable('\u{fe0f}')
  expect fitted(lines_of([9]), "🏽") fails Misfit.unprintable('🏽')
  expect fitted(lines_of([9]), "राम 👩🏽") == ["राम 👩🏽"]
  expect fitted(lines_of([9]), "a\tb") == ["a b"]
}

test "a character that takes three columns isn't split between lines" {
  expect fitted(lines_of([6, 6]), "aa名/🏽") == ["aa名", "/🏽"]
}

test "the space before a wide character isn't written if the line breaks there" {
  expect fitted(lines_of([5, 5]), "abc 名前") == ["abc", "名前"]
  expect fitted(lines_of([5, 5]), "abc  def") == ["abc", "def"]
}
