import ./sheet { Sheet }

// Draws each slot over the form: L for a line, B for a character box, P for a part, and
// C for a checkbox.
fn slots_of(text: Str) -> Text {
  var sheet = Sheet(text)
  for mark in find(Picture(sheet)).0.flat_map(row => row) {
    letter = match mark.space.kind {
      :lines => "L"
      :boxes => "B"
      :choices(_) => "C"
      :parts(_) => "P"
      :circles(_) => panic("a list to circle isn't drawn")
    }

    for slot in mark.space.slots {
      sheet.write(slot.row, slot.start, List.filled(slot.width(), letter))
    }
  }

  sheet.text()
}

test "blanks are drawn with underscores, dots, dashes or brackets" {
  expect slots_of("Name:_____ 20__") == "Name:LLLLL 20LL"
  expect slots_of("Name ....... Age . . . . Town……") == "Name LLLLLLL Age LLLLLLL TownLL"
  expect slots_of("Name: ------") == "Name: LLLLLL"
  expect slots_of("Name [      ] (____)") == "Name [LLLLLL] (LLLL)"
}

test "punctuation and rules aren't blanks" {
  text = each("a_b, a__b", "Wait... or so….", "and so on....", "Name -----", "------", "[a] (b)")
  expect slots_of(text) == text
}

test "dots that lead to a blank aren't a blank themselves" {
  expect slots_of("Total ...... $____") == "Total ...... $LLLL"
  expect slots_of("Name ...... Age ____") == "Name LLLLLL Age LLLL"
}

test "a tab, or a column that holds something else too, is never part of a slot" {
  expect slots_of("[  \t ]") == "[  \t ]"
  expect slots_of("____\u{c}") == "LLL_\u{c}"
}

test "character boxes are drawn with brackets, bars, squares or spaced underscores" {
  expect slots_of("[_][_] or [ ][ ] or [_] [_] [_]") == "[B][B] or [B][B] or [B] [B] [B]"
  expect slots_of("[  ][  ] or [___][___]") == "[BB][BB] or [BBB][BBB]"
  expect slots_of("|_|_| or |__|__|____|") == "|B|B| or |BB|BB|LLLL|"
  expect slots_of("□□□ or _ _ _ ____ or __ __ __") == "BBB or B B B LLLL or BB BB BB"
}

test "checkboxes are drawn with brackets, parentheses, symbols or short blanks" {
  expect slots_of("[ ] a [_] b [   ] c ( ) d [x] e |_| f [] g")
    == "[C] a [C] b [CCC] c (C) d [C] e |C| f CC g"
  expect slots_of("☐ a ☒ b ○ c") == "C a C b C c"
  expect slots_of("Age ___ ___ Yes ___ No") == "Age LLL CCC Yes CCC No"
  expect slots_of("Mark one (X) in list[]") == "Mark one (X) in list[]"
}

test "dots that lead to checkboxes aren't a blank" {
  expect slots_of("Ill? ..... Yes [ ] No [ ]") == "Ill? ..... Yes [C] No [C]"
  expect slots_of("Ill? ..... [ ]") == "Ill? ..... [C]"
  expect slots_of("Name ..... [ ] Unknown") == "Name LLLLL [C] Unknown"
}
