// The places on a form where an answer may be written.
import ./sheet { Column, Span }

// The room for one answer. Its slots are the only columns that the answer may change.
// `before_point` has the last slot of each line or row of boxes that leads up to a decimal point.
pub data Space { slots: List<Span>, kind: Kind, before_point: Set<Span> = Set() }

// Says whether what's written in a slot ends at its right. A character keeps its place in a box.
pub fn Space.is_flush_right(self, slot: Span) -> Bool {
  @before_point.has(slot) and @kind is :lines | :parts([Part { is_boxes: false, .. }, ..])
}

pub type Kind =
  | lines                  // each slot is a line of writing
  | boxes                  // each slot takes one character
  | parts(List<Part>)      // the slots are shared out among the parts, in order
  | choices(List<Choice>)  // each slot is the inside of one choice's checkbox
  | circles(List<Choice>)  // each slot is one choice's name, and a column on either side of it

// `ticked` and `clear` are written in its slot for each state. It only has a `name_after` if the
// words on either side of its box could be its name, and then `name` is those before it.
pub data Choice {
  name: Text = "",
  name_after: Text? = none,
  ticked: List<Column>,
  clear: List<Column>,
  was_ticked: Bool = false,
}

pub fn Choice.wording(self) -> Text {
  after = @name_after else return @name
  "Either \"{@name}\" (before the box) or \"{after}\" (after the box)"
}

// A blank or a row of boxes, and what's printed between it and the part before.
pub data Part { separator: Separator?, is_boxes: Bool, slot_count: Size }

// They have names because a screen reader may not read punctuation out.
pub table Separator | text: Str | spoken: Str {
  slash             | "/"       | "a slash"
  century           | "/20"     | "a slash and 20"
  dash              | "-"       | "a dash"
  dot               | "."       | "a dot"
  colon             | ":"       | "a colon"
  parenthesis       | ")"       | "a closing parenthesis"
  space             | " "       | "a space"
}

// A space as it's drawn on one row. The outline includes any brackets around the slots.
pub data Mark { outline: Span, space: Space }

pub fn line(slot: Span) -> Space { Space { slots: [slot], kind: :lines } }
