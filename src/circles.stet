// Finds the lists of words to circle, such as "Y / N", and makes a question of each.
import unicode
import ./checkbox_tables { is_in_table_row }
import ./layout { Direction, Id, Layout }
import ./phrases { is_sign, readable }
import ./picture {
  Picture, is_box_drawing, is_colon, is_question_mark, is_wall, is_white, is_word_char,
}
import ./questions { Question }
import ./reading { Reading }
import ./sheet { Sheet, Span }
import ./spaces { Choice, Mark, Space }
import ./wording

// The words between one wall or drawn space and the next, which is at `end` if there is one.
data Stretch { words: List<Span> = [], end: Size? = none }

// What the phrase that's being read has had in it, since any list.
data Label { has_words: Bool = false, says_circle: Bool = false }

// Returns the lists in reading order. `drawn` is how the sheet reads without them.
pub fn find(sheet: Sheet, drawn: Reading) -> List<Mark> {
  var lists = List<Mark>(), label = Label {}
  for row, shapes in drawn.layout.picture.rows {
    // Most rows can't have one, and needn't be cut into words.
    if not (label.says_circle or shapes.has('/') or has_circle(shapes)) { continue }

    for stretch in stretches(sheet, drawn.layout, row) {
      lists.append(in_stretch(sheet, drawn, stretch, edit label))
    }
  }

  lists
}

fn stretches(sheet: Sheet, layout: Layout, row: Size) -> List<Stretch> {
  var shapes = copy layout.picture.rows[row]
  for item in layout.row(row) {
    if item.content is :space(_) {
      for column in item.span.start..item.span.end { shapes[column] = '|' }
    }
  }

  var all = List<Stretch>(), words = List<Span>()
  for column, shape in shapes {
    if is_wall(shape) or is_box_drawing(shape) {
      if not words.is_empty() {
        all.push(Stretch { words: replace(edit words, []), end: column })
      }
    } else if is_white(shape) and sheet.is_empty_at(row, column) {
      continue
    } else if edit words.last() is some(word) and word.end == column {
      word.end += 1
    } else {
      words.push(Span { row, start: column, end: column + 1 })
    }
  }

  if not words.is_empty() { all.push(Stretch { words }) }
  all
}

fn in_stretch(sheet: Sheet, drawn: Reading, stretch: Stretch, edit label: Label) -> List<Mark> {
  layout = drawn.layout
  var lists = List<Mark>()
  for at, word in stretch.words {
    if lists.last() is some(list) and word.start < list.outline.end { continue }

    phrase = layout.item_at(word.row, word.end - 1) else continue
    label.add(layout, phrase, word)
    if not label.has_words or not ends_a_label(layout.picture, word) { continue }

    rest = stretch.words[at + 1..]
    names = names_in(layout, rest, stretch.end, label.says_circle)
    if names.size < 2 or names[names.size - 1].end == stretch.end { continue }
    if names.count(name => names_a_column(drawn, name)) >= 2 { continue }

    lists.push(Mark {
      outline: outline_of(layout.picture, rest, names[names.size - 1]),
      space: Space {
        slots: names.map(with_sides),
        kind: :circles(names.map(name => choice(sheet, name))),
      },
    })

    label = Label {}
  }

  lists
}

fn Label.add(edit self, layout: Layout, phrase: Id, word: Span) {
  if layout.span(phrase).start >= word.start {
    self = Label { says_circle: @says_circle and wording.wrapped_from(layout, phrase) is not none }
  }

  shapes = shapes_of(layout.picture, word)
  if shapes.any(is_word_char) { @has_words = true }
  if has_circle(shapes) { @says_circle = true }
}

const circle: List<Char> = "circle".char_list()

fn has_circle(shapes: [Char]) -> Bool {
  shapes
    .split_where(shape => not is_word_char(shape))
    .any(word => word.size == circle.size and word.map(shape => shape.lower_ascii()) == circle)
}

// Returns the names that come first in the words after a label. `end` is as in a Stretch.
fn names_in(layout: Layout, words: [Span], end: Size?, says_circle: Bool) -> List<Span> {
  picture = layout.picture
  if not says_circle { return yes_or_no(picture, words) }

  label_end = words.find_where(word => ends_a_label(picture, word))
  own = if label_end is some(at) { words[..at + 1] } else { words }
  if own.is_empty() or is_circled(picture, Span { ..own[0], end: own[own.size - 1].end }) {
    return yes_or_no(picture, words)
  }

  var names = set_apart(picture, own)
  if label_end is not none or labels_a_space(layout, names, end) { _ = names.pop() }
  names.truncate(names.find_where(name => not is_name(picture, name)) else names.size)
  if names.size < 2 { yes_or_no(picture, words) } else { names }
}

// Cuts words at each slash, and wherever there's more than one space.
fn set_apart(picture: Picture, words: [Span]) -> List<Span> {
  var names = List<Span>()
  for word in words {
    if is_slash(picture, word) { continue }

    if edit names.last() is some(name) and name.end + 1 == word.start {
      name.end = word.end
    } else {
      names.push(word)
    }
  }

  names
}

// Says whether the last name is really the label of a drawn space, as in "Car  Train  Fare ____".
// After a slash, it's one of the list unless it touches the space.
fn labels_a_space(layout: Layout, names: [Span], end: Size?) -> Bool {
  ([.., previous, last], some(next)) = (names, end) else return false
  if layout.item_at(last.row, next) is none { return false }

  (between, after) = (Span { ..last, start: previous.end, end: last.start }, next - last.end)
  if shapes_of(layout.picture, between).has('/') { return after == 0 }

  stands_off = between.width() > max(names[1].start - names[0].end, after)
  after <= 1 or stands_off
}

// A rule or the side of a frame isn't.
fn is_name(picture: Picture, span: Span) -> Bool {
  shapes_of(picture, span).any(shape => is_word_char(shape) or shape == '\u{fffd}')
    or is_sign(picture.text(span), has_plus: true)
}

// Says whether a list has a name in parentheses. Those in "Day(s)" and "Other (specify)" are part
// of a name, and those in "Fee (USD):" are part of the next label.
fn is_circled(picture: Picture, list: Span) -> Bool {
  has_capitals = unicode.is_upper(picture.at(list.row, list.start))
  var is_open = false
  for column in list.start..list.end {
    (before, shape) = (picture.at(list.row, column - 1), picture.at(list.row, column))
    after = picture.at(list.row, column + 1)
    is_after_word = before == ' ' and is_word_char(picture.at(list.row, column - 2))
    is_aside = has_capitals and is_after_word and unicode.is_lower(after)
    if shape == '(' and not is_word_char(before) and not is_aside { is_open = true }
    if shape == ')' and is_open and not is_prompt_sign(after) { return true }
  }

  false
}

// Such as the "Yes" of "Tick or circle:  Yes  No", over a table of checkboxes or directly under
// one.
fn names_a_column(drawn: Reading, name: Span) -> Bool {
  layout = drawn.layout
  not layout.has_space(name.row)
    and layout.overlapping(name.row, name).any(phrase => drawn.role(phrase).is_for_a_space)
    and Direction.all.any(direction => {
      layout.neighbors(name, direction) is some(near)
        and (direction == :down or near.rows_between == 0)
        and near.ids.any(box => is_in_table_row(layout, box))
    })
}

// It takes in a slash after the last name, so that the next label doesn't begin with one.
fn outline_of(picture: Picture, words: [Span], last_name: Span) -> Span {
  next = words.first_where(word => word.start > last_name.end)
  end = if next is some(word) and is_slash(picture, word) { word.end } else { last_name.end }
  Span { ..words[0], end }
}

fn is_slash(picture: Picture, word: Span) -> Bool { shapes_of(picture, word) is ['/'] }

fn shapes_of(picture: Picture, span: Span) -> [Char] {
  picture.rows[span.row][span.start..span.end]
}

fn is_prompt_sign(shape: Char) -> Bool { is_colon(shape) or is_question_mark(shape) }

fn ends_a_label(picture: Picture, word: Span) -> Bool {
  is_prompt_sign(picture.at(word.row, word.end - 1))
}

// Returns the names, if these words begin with "Y / N" or "Yes / No", and perhaps "/ N/A".
fn yes_or_no(picture: Picture, words: [Span]) -> List<Span> {
  texts = words.first_items(6).map(word => picture.text(word).lower_ascii())
  if texts is not (["y", "/", "n", ..] | ["yes", "/", "no", ..]) { return [] }

  // One that goes on with other names isn't a list, since some of its choices would be missing.
  count = if texts[3..] is ["/", "n/a", ..] { 3 } else { 2 }
  if texts.get(2 * count - 1) is some(next) and next.starts_with("/") { return [] }

  List.filled_by(count, at => words[2 * at])
}

fn with_sides(name: Span) -> Span { Span { ..name, start: name.start - 1, end: name.end + 1 } }

// Nothing is written for a name that isn't picked.
fn choice(sheet: Sheet, name: Span) -> Choice {
  columns = sheet.rows[name.row].columns[name.start..name.end]
  spaced: List<Text> = columns.map(column => if column == "\t" { " " } else { column })
  Choice { name: readable(spaced), ticked: ["("] + columns + [")"], clear: [] }
}

// Returns the question of each list in a layout, and marks its label as used.
pub fn ask(layout: Layout, edit is_used: [Bool]) -> Map<Id, Question> {
  var asked = Map<Id, Question>()
  for id, item in layout.items {
    if item.content is :space(space) and space.kind is :circles(_) {
      phrase = layout.text_before(id) else panic("a list comes after its label")
      is_used[phrase] = true
      label = wording.of_phrases(layout, [phrase], edit is_used)
      asked[id] = Question { at: item.span, label, space }
    }
  }

  asked
}

// Returns the words of the list that's just before an item, or over one that begins its row.
// They're the label of a space that has no other.
pub fn words_near(layout: Layout, lists: Map<Id, Question>, id: Id) -> Text? {
  if lists.is_empty() { return none }
  if layout.before(id) is some(left) { return words_of(try lists.get(left)) }

  above = try layout.neighbors(layout.span(id), :up)
  if above.ids.any(other => layout.is_blank(other)) { return none }

  // A list's label is the item before it.
  list = try above.ids.flat_map(other => [other, other + 1]).first_where(other => lists.has(other))
  words_of(lists[list])
}

fn words_of(list: Question) -> Text {
  :circles(choices) = list.space.kind else panic("a list has names to circle")
  wording.joined(list.label, choices.map(choice => choice.name).join(" / "))
}
