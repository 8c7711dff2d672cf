// Names the checkboxes that stand side by side, from the headings of their columns.
import unicode
import ./candidates
import ./layout { Direction, Id, Layout }
import ./owners
import ./phrases {
  Phrase, ends_in_prompt_sign, is_in_capitals, is_mid_sentence, is_prompt, without_prompt_sign,
}
import ./sheet { Span }
import ./upper_rows
import ./yes_no_questions

// A name for each box of a row, and the phrases that the names were read from. `spans` has where
// each name is, if it was read from over its box.
pub data Headings { names: List<Text>, ids: List<Id> = [], spans: List<Span> = [], side: Direction }

data Scale { columns: List<Size>, names: List<Text>, side: Direction }

// The most rows that may lie between one row of a table and the next.
const max_rows_between = 2

// The rows so far under one row of headings. Each may have boxes in only some of the columns.
data Table { heading_row: Size, last_box: Id, label_start: Size?, names: Map<Size, Text> }

pub type Scales {
  // The latest row of boxes that begins in each column. A later row may be in the same table.
  latest: Map<Size, Scale>,
  current: Table?,
}

pub fn Scales.new() -> Scales { Scales { latest: Map(), current: none } }

pub fn Scales.add(edit self, layout: Layout, boxes: [Id], headings: Headings) {
  columns = columns_of(layout, boxes)
  @latest[columns[0]] = Scale { columns, names: headings.names, side: headings.side }

  (last_box, label_start) = (boxes[boxes.size - 1], start_of_label(layout, boxes))
  if headings.ids.first() is some(id) and @current?.heading_row != layout.span(id).row {
    @current = Table { heading_row: layout.span(id).row, last_box, label_start, names: Map() }
  }

  if headings.side == :down or headings.names.any(name => name.is_empty()) { @current = none }
  if edit @current is some(current) {
    (current.last_box, current.label_start) = (last_box, label_start)
    for at, column in columns { current.names[column] = headings.names[at] }
  }
}

fn start_of_label(layout: Layout, boxes: [Id]) -> Size? {
  label = try (layout.text_before(boxes[0]) else layout.text_after(boxes[boxes.size - 1]))
  layout.span(label).start
}

// Returns the headings that a row's columns have in the table just above it.
fn Scales.continued(self, layout: Layout, boxes: [Id], is_used: [Bool]) -> Headings? {
  current = try @current
  if layout.span(boxes[0]).row - layout.span(current.last_box).row > max_rows_between + 1 {
    return none
  }

  // Only its label's place tells a row with one box from a checkbox that has a name.
  if boxes.size == 1 and start_of_label(layout, boxes) != current.label_start { return none }

  var found = Headings { names: [], side: :up }
  for box in boxes {
    span = layout.span(box)
    if current.names.get(span.start) is some(name) {
      found.names.push(name)
      continue
    }

    [heading] = layout.overlapping(current.heading_row, span) else return none
    if is_used[heading] or found.ids.last() == heading { return none }

    name = without_prompt_sign(try layout.text(heading))
    found.names.push(layout.with_start(layout.span(heading), name))
    found.spans.push(layout.span(heading))
    found.ids.push(heading)
  }

  found
}

// Returns the headings over a row of boxes, or else those of its table, or else those under it. If
// the row before had its headings underneath, or what's over this row already names something, this
// row's own come first.
pub fn Scales.headings(self, layout: Layout, boxes: [Id], is_used: [Bool]) -> Headings? {
  continued = @continued(layout, boxes, is_used)
  if boxes.size == 1 { return continued }

  columns = columns_of(layout, boxes)
  if @latest.get(columns[0]) is some(same) and same.columns == columns {
    return (if same.side == :down { read_row(layout, boxes, :down, none) } else { none })
      else read_row(layout, boxes, :up, same.names[..])
      else continued
      else Headings { names: same.names, side: same.side }
  }

  over = read_row(layout, boxes, :up, none)
  if over is some(found) and not found.ids.any(id => is_used[id]) { return over }

  under = read_row(layout, boxes, :down, none)
  is_just_under = under is some(found)
    and found.ids.size == boxes.size
    and layout.span(found.ids[0]).row == layout.span(boxes[0]).row + 1
  if is_just_under { under } else { continued else under else over }
}

pub fn extent_of(layout: Layout, boxes: [Id]) -> Span {
  Span { ..layout.span(boxes[0]), end: layout.span(boxes[boxes.size - 1]).end }
}

fn columns_of(layout: Layout, boxes: [Id]) -> List<Size> {
  boxes.map(box => layout.span(box).start)
}

// Returns none if the nearest text isn't a row of headings.
fn read_row(layout: Layout, boxes: [Id], direction: Direction, inherited: [Text]?) -> Headings? {
  extent = extent_of(layout, boxes)
  texts = try texts_across(layout, extent, direction)
  ids = without_other_columns(layout, texts, boxes)
  var shares = share_out(layout, ids, boxes)
  if direction == :up and may_have_signs(layout, texts) {
    shares = try without_signs(layout, texts, cut_at_signs(layout, ids, boxes) else shares)
  } else if has_prompt(layout, texts) {
    return none
  }

  if shares.any(share => share.text.is_empty()) { return none }
  if ids.size != boxes.size and is_prose(layout, boxes, shares, inherited) { return none }

  // A blank's caption doesn't begin a new table, unless it has a phrase right over each box.
  if inherited is not none
      and owners.is_caption_rather(layout, ids[0], extent.start)
      and not (ids.size == boxes.size and are_lined_up(layout, boxes, shares)) {
    return none
  }

  // What looks like other spaces' labels is the last resort, and has to be right over the boxes.
  if ids.any(id => owners.is_out_of_reach(layout, id, extent.row, has_label: true))
      and (direction == :down
        or not are_lined_up(layout, boxes, shares)
        or read_row(layout, boxes, :down, none) is not none) {
    return none
  }

  names = shares.map(share => layout.with_start(share.span, share.text))
  var found = Headings { names, ids, side: direction }
  if direction == :down { return found }

  found.spans = shares.map(share => share.span)
  if upper_rows.by_lower_case(layout, boxes, found) is some(upper) {
    for at, start in upper.starts {
      found.names[at] = "{start.text} {found.names[at]}".trim_start()
    }

    found.ids.extend(upper.ids)
  }

  found
}

// The label of a space in its own row isn't a checkbox's own words, and nor is a Y/N question.
fn may_have_signs(layout: Layout, phrases: [Id]) -> Bool {
  not yes_no_questions.fills_row(layout, phrases[0]) and not phrases.any(id => {
    candidates.is_attached(layout, id)
      or (ends_in_prompt_sign(layout.phrase_text(id))
        and layout.after(id) is some(next)
        and not layout.is_text(next))
  })
}

// A sign may take the place of one of the two spaces between headings, as in "Not sent? Paid?".
// Returns none unless cutting there leaves one piece over each box.
fn cut_at_signs(layout: Layout, phrases: [Id], boxes: [Id]) -> List<Phrase>? {
  var pieces = List<Phrase>()
  for id in phrases {
    var span = layout.span(id), text = ""
    for word in layout.phrase_text(id).split(' ') {
      if ends_in_prompt_sign(text) {
        end = span.start + unicode.display_width(text)
        pieces.push(Phrase { span: Span { ..span, end }, text: replace(edit text, "") })
        span = Span { row: span.row, start: end + 1, end: max(span.end, end + 1) }
      }

      text.add(if text.is_empty() { Text(word) } else { " {word}" })
    }

    pieces.push(Phrase { span, text })
  }

  is_one_each = pieces.size == boxes.size
    and every at in 0..boxes.size { pieces[at].span.overlaps(layout.span(boxes[at])) }
  if is_one_each { pieces } else { none }
}

// A heading that's over its box may end in a colon or a question mark, which isn't part of the
// name. Returns none if a prompt was cut into words, as "Do you agree?" would be, or ends in
// anything else.
fn without_signs(layout: Layout, phrases: [Id], shares: [Phrase]) -> List<Phrase>? {
  for id in phrases {
    text = layout.phrase_text(id)
    if not is_prompt(text) { continue }

    own = shares.filter(share => share.span.overlaps(layout.span(id)))
    if is_prompt(without_prompt_sign(text))
        or not own.all(share => ends_in_prompt_sign(share.text)) {
      return none
    }
  }

  shares.map(share => {
    text = without_prompt_sign(share.text)
    end = share.span.end - unicode.display_width(share.text[text.size..])
    Phrase { span: Span { ..share.span, end }, text }
  })
}

// Leaves out the headings of columns in which this row has no box.
fn without_other_columns(layout: Layout, ids: [Id], boxes: [Id]) -> List<Id> {
  row = layout.span(ids[0]).row
  own = boxes.map(box => layout.overlapping(row, layout.span(box)))
  var kept = own.flat_map(over => over)
  kept.dedup()
  if own.all(over => over.size == 1) and kept.size == boxes.size and ids.size > kept.size {
    kept
  } else {
    copy ids
  }
}

pub fn may_be_at_margin(layout: Layout, boxes: [Id]) -> Bool {
  layout.text_after(boxes[boxes.size - 1]) is not none
}

// Boxes at the margin may be under a subheading or an instruction, whose words would share out as
// well as headings that have run together.
fn is_prose(layout: Layout, boxes: [Id], shares: [Phrase], inherited: [Text]?) -> Bool {
  if not may_be_at_margin(layout, boxes) { return false }

  names = shares.map(share => share.text)
  if inherited is some(earlier) {
    // Long headings over close boxes push each other aside.
    names != earlier
      and not (are_lined_up(layout, boxes, shares, slack: 2) and are_alike(names, earlier))
  } else {
    layout.text_before(boxes[0]) is not none and not are_lined_up(layout, boxes, shares)
  }
}

// Says whether each heading begins with its box, or is centered on it.
fn are_lined_up(layout: Layout, boxes: [Id], shares: [Phrase], slack: Int = 1) -> Bool {
  for at, share in shares {
    box = layout.span(boxes[at])
    if share.span.start != box.start and (share.span.middle() - box.middle()).abs() > slack {
      return false
    }
  }

  true
}

fn are_alike(names: [Text], others: [Text]) -> Bool {
  is_in_capitals(names.join(" ")) == is_in_capitals(others.join(" "))
    and names.any(name => is_mid_sentence(name)) == others.any(name => is_mid_sentence(name))
}

pub fn texts_across(layout: Layout, extent: Span, direction: Direction) -> List<Id>? {
  neighbors = try layout.neighbors(extent, direction)
  if neighbors.ids.all(id => layout.is_text(id)) { neighbors.ids } else { none }
}

pub fn has_prompt(layout: Layout, phrases: [Id]) -> Bool {
  phrases.any(id => is_prompt(layout.phrase_text(id)))
}

// Gives each box its own phrase, or if they've run together, the words that are nearest to it.
pub fn share_out(layout: Layout, phrases: [Id], boxes: [Id]) -> List<Phrase> {
  if phrases.size == boxes.size {
    return phrases.map(id => Phrase { span: layout.span(id), text: layout.phrase_text(id) })
  }

  var shares = boxes.map(id => Phrase { span: layout.span(id), text: "" }), box = 0
  for id in phrases {
    var column = layout.span(id).start
    for word in layout.phrase_text(id).split(' ') {
      width = unicode.display_width(word)
      while box + 1 < boxes.size
          and is_nearer(layout, boxes[box + 1], boxes[box], column + width / 2) {
        box += 1
      }

      edit share = shares[box]
      start = if share.text.is_empty() { column } else { share.span.start }
      share.span = Span { row: layout.span(id).row, start, end: column + width }
      share.text.add(if share.text.is_empty() { Text(word) } else { " {word}" })
      column += width + 1
    }
  }

  shares
}

fn is_nearer(layout: Layout, box: Id, other: Id, column: Int) -> Bool {
  (layout.span(box).middle() - column).abs() < (layout.span(other).middle() - column).abs()
}
