// Finds the checkboxes that came ticked as (X), (✓), [*], ●, ■, [X ] or [ X ]. Forms also print
// these in their instructions and as bullets, so it takes an empty box of the same shape to tell.
import ./chains
import ./picture { Picture, is_colon, is_question_mark }
import ./sheet { Column, Span }
import ./spaces { Choice, Mark, Space }

type State = empty | ticked | may_be_ticked

data Drawn { outline: Span, state: State }

// What a box begins with, and its width.
type Shape = (Char, Size)

// Takes the marks that are drawn in each row, and adds these among them.
pub fn add(picture: Picture, edit drawn: [List<Mark>]) {
  possible = List.filled_by(drawn.size, row => possible_in(picture, row))
  if possible.all(row => row.is_empty()) { return }

  rows = List.filled_by(drawn.size, row => checkboxes_in(drawn[row], possible[row]))
  var found = Set<Span>()
  for run in rows.flat_map(row => between_prompts(picture, row)) + columns(rows) {
    var empty = Map<Shape, Span>()
    for box in run {
      if box.state == :empty { empty[shape_of(picture, box)] = box.outline }
    }

    for box in run {
      if box.state == :may_be_ticked
          and empty.get(shape_of(picture, box)) is some(cleared)
          and found.add(box.outline) {
        drawn[box.outline.row].push(ticked_mark(picture, box.outline, cleared))
      }
    }
  }

  for edit marks in drawn { marks.sort_by(mark => mark.outline.start) }
}

// Returns the outline of everything in a row that looks like one of these.
pub fn possible_in(picture: Picture, row: Size) -> List<Span> {
  var outlines = List<Span>()
  for start in 0..picture.rows[row].size {
    width = match picture.rows[row][start..] {
      ['●' | '■', ..] => 1
      ['(', 'x' | 'X' | '✓', ')', ..] | ['[', '*', ']', ..] => 3
      ['[', 'x' | 'X', ' ', ']', ..] => 4
      ['[', ' ', 'x' | 'X', ' ', ']', ..] => 5
      else => continue
    }

    outlines.push(Span { row, start, end: start + width })
  }

  outlines
}

fn checkboxes_in(marks: [Mark], possible: [Span]) -> List<Drawn> {
  var boxes = possible.map(outline => Drawn { outline, state: :may_be_ticked })
  for mark in marks {
    :choices([choice]) = mark.space.kind else continue
    boxes.push(Drawn {
      outline: mark.outline,
      state: if choice.was_ticked { :ticked } else { :empty },
    })
  }

  boxes.sorted_by(box => box.outline.start)
}

// Cuts a row's boxes wherever a colon or a question mark stands between two of them. That of
// the second name in "Yes: (X) No: ( )" doesn't count.
fn between_prompts(picture: Picture, row: [Drawn]) -> List<List<Drawn>> {
  var runs = List<List<Drawn>>(), previous_end: Size = 0, previous_words = ""
  for box in row {
    between = picture.rows[box.outline.row][previous_end..box.outline.start]
    words = between.map(shape => if is_colon(shape) { Text(" ") } else { "{shape}" }).join("")
    has_sign = between.any(shape => is_colon(shape) or is_question_mark(shape))
    if runs.is_empty() or (has_sign and not chains.end_as_a_pair(previous_words, words.trim())) {
      runs.push([])
    }

    runs[runs.size - 1].push(box)
    previous_end = box.outline.end
    previous_words = words.trim()
  }

  runs
}

// Gathers the boxes that begin in the same column, in one row after another.
fn columns(rows: [List<Drawn>]) -> List<List<Drawn>> {
  var runs = List<List<Drawn>>(), run_above = Map<Size, Size>()
  for row in rows {
    var run_here = Map<Size, Size>()
    for box in row {
      run = run_above.get(box.outline.start) else runs.size
      if run == runs.size { runs.push([]) }
      runs[run].push(box)
      run_here[box.outline.start] = run
    }

    run_above = run_here
  }

  runs
}

fn shape_of(picture: Picture, box: Drawn) -> Shape {
  (first, width) = (picture.at(box.outline.row, box.outline.start), box.outline.width())
  match first {
    '●' | '◯' => ('○', width)
    '■' | '☐' | '▢' | '❑' => ('□', width)
    else => (first, width)
  }
}

// `cleared` is the outline of the empty box that this one becomes when it's cleared.
fn ticked_mark(picture: Picture, outline: Span, cleared: Span) -> Mark {
  slot = inside(outline)
  choice = Choice {
    ticked: shown_in(picture, slot),
    clear: shown_in(picture, inside(cleared)),
    was_ticked: true,
  }

  Mark { outline, space: Space { slots: [slot], kind: :choices([choice]) } }
}

// A circle or a square has no brackets, so all of it is replaced.
fn inside(outline: Span) -> Span {
  if outline.width() == 1 { return outline }

  Span { ..outline, start: outline.start + 1, end: outline.end - 1 }
}

fn shown_in(picture: Picture, slot: Span) -> List<Column> {
  picture.rows[slot.row][slot.start..slot.end].map(shape => "{shape}")
}
