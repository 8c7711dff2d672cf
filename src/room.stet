// Says in words how much room an answer has.
import ./parts
import ./sheet { Span }
import ./spaces { Choice, Part, Space }
import ./picking

pub fn describe(space: Space) -> Text {
  match space.kind {
    :lines => of_lines(space.slots)
    :boxes => "up to {characters(space.slots.size)}, one to a box"
    :parts(pattern) => of_parts(pattern, space.slots)
    :choices(choices) => of_choices(choices)
    :circles(choices) => "{choices.size} choices. {how_to_pick(choices, "circle")}"
  }
}

fn of_lines(lines: [Span]) -> Text {
  if lines is [only] { return "up to {characters(only.width())}" }

  var runs = List<Text>()
  for run in lines.chunks_by(line => line.width()) {
    runs.push("{run.size.with_noun("line", "lines")} of up to {characters(run[0].width())}")
  }

  runs.join(", then ")
}

fn of_parts(pattern: [Part], slots: [Span]) -> Text {
  var steps = List<Text>()
  for at, own in parts.slots_of(pattern, slots) {
    if pattern[at].separator is some(separator) { steps.push(separator.spoken) }
    steps.push("up to {characters(if pattern[at].is_boxes { own.size } else { own[0].width() })}")
  }

  "{pattern.size} parts, typed as {steps.join(", ")}"
}

fn of_choices(choices: [Choice]) -> Text {
  if choices is [only] {
    return "one checkbox{if only.was_ticked { ", already ticked" } else { "" }}. Type yes or no"
  }

  how = "{choices.size} checkboxes. {how_to_pick(choices, "tick")}"
  if choices.any(choice => choice.was_ticked) { "{how}. That clears the others" } else { how }
}

fn how_to_pick(choices: [Choice], verb: Str) -> Text {
  "Type the {picking.picked_by(choices).words} of each one to {verb}, with commas between"
}

pub fn characters(count: Int) -> Text { count.with_noun("character", "characters") }

test "lines of the same length are counted together" {
  slots = [30, 60, 60].map(end => Span { row: 0, start: 0, end })
  expect of_lines(slots) == "1 line of up to 30 characters, then 2 lines of up to 60 characters"
}
