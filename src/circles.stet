// Finds the lists of words to circle, such as "Y / N", and makes a question of each.
import ./layout { Layout }
import ./phrases { readable }
import ./picture {
  Picture, is_box_drawing, is_colon, is_question_mark, is_wall, is_white, is_word_char,
}
import ./questions { Question }
import ./reading { Reading }
import ./sheet { Sheet, Span }
import ./spaces { Choice, Mark, Space }
import ./wording

// The words between one wall or drawn space and the next, which is at `end` if there is one.
data Stretch { words: List<Span> = [], end: Size? = none }

// Returns the lists in reading order. `drawn` is how the sheet reads without them.
pub fn find(sheet: Sheet, drawn: Reading) -> List<Mark> {
  var lists = List<Mark>()
  for row in 0..sheet.rows.size {
    for stretch in stretches(sheet, drawn.layout, row) {
      lists.append(in_stretch(sheet, drawn, stretch))
    }
  }

  lists
}

fn stretches(sheet: Sheet, layout: Layout, row: Size) -> List<Stretch> {
  var shapes = copy layout.picture.rows[row]
  for item in layout.row(row) {
    if item.content is :space(_) {
      for column in item.span.start..item.span.end { shapes[column] = '|' }
    }
  }

  var all = List<Stretch>(), words = List<Span>()
  for column, shape in shapes {
    if is_wall(shape) or is_box_drawing(shape) {
      if not words.is_empty() {
        all.push(Stretch { words: replace(edit words, []), end: column })
      }
    } else if is_white(shape) and sheet.is_empty_at(row, column) {
      continue
    } else if edit words.last() is some(word) and word.end == column {
      word.end += 1
    } else {
      words.push(Span { row, start: column, end: column + 1 })
    }
  }

  if not words.is_empty() { all.push(Stretch { words }) }
  all
}

fn in_stretch(sheet: Sheet, drawn: Reading, stretch: Stretch) -> List<Mark> {
  (layout, words) = (drawn.layout, stretch.words[..])
  var lists = List<Mark>(), has_label = false
  for at, word in words {
    if lists.last() is some(list) and word.start < list.outline.end { continue }

    phrase = layout.item_at(word.row, word.end - 1) else continue
    if layout.span(phrase).start >= word.start { has_label = false }
    if shapes_of(layout.picture, word).any(is_word_char) { has_label = true }
    if not has_label or not ends_a_label(layout.picture, word) { continue }

    names = yes_or_no(layout.picture, words[at + 1..])
    if names.size < 2 or names[names.size - 1].end == stretch.end { continue }

    lists.push(Mark {
      outline: Span { ..names[0], end: names[names.size - 1].end },
      space: Space {
        slots: names.map(with_sides),
        kind: :circles(names.map(name => choice(sheet, name))),
      },
    })

    has_label = false
  }

  lists
}

fn shapes_of(picture: Picture, span: Span) -> [Char] {
  picture.rows[span.row][span.start..span.end]
}

fn is_prompt_sign(shape: Char) -> Bool { is_colon(shape) or is_question_mark(shape) }

fn ends_a_label(picture: Picture, word: Span) -> Bool {
  is_prompt_sign(picture.at(word.row, word.end - 1))
}

// Returns the names, if these words begin with "Y / N" or "Yes / No", and perhaps "/ N/A".
fn yes_or_no(picture: Picture, words: [Span]) -> List<Span> {
  texts = words.first_items(6).map(word => picture.text(word).lower_ascii())
  if texts is not (["y", "/", "n", ..] | ["yes", "/", "no", ..]) { return [] }

  // One that goes on with other names isn't a list, since some of its choices would be missing.
  count = if texts[3..] is ["/", "n/a", ..] { 3 } else { 2 }
  if texts.get(2 * count - 1) is some(next) and next.starts_with("/") { return [] }

  List.filled_by(count, at => words[2 * at])
}

fn with_sides(name: Span) -> Span { Span { ..name, start: name.start - 1, end: name.end + 1 } }

// Nothing is written for a name that isn't picked.
fn choice(sheet: Sheet, name: Span) -> Choice {
  columns = sheet.rows[name.row].columns[name.start..name.end]
  Choice { name: readable(columns), ticked: ["("] + columns + [")"], clear: [] }
}

// Returns a question for each list of a layout, and marks its label as used.
pub fn ask(layout: Layout, edit is_used: [Bool]) -> List<Question> {
  var asked = List<Question>()
  for id, item in layout.items {
    if item.content is :space(space) and space.kind is :circles(_) {
      label = layout.text_before(id) else panic("a list comes after its label")
      is_used[label] = true
      asked.push(Question {
        at: item.span,
        label: wording.of_phrases(layout, [label], edit is_used),
        space,
      })
    }
  }

  asked
}
