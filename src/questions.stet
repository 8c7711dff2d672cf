// A form as a straight list.
import ./sheet { Span }
import ./spaces { Space }

// `at` is where the question begins on the form, which decides its place in the list.
pub data Question { at: Span, label: Text, space: Space }

pub fn no_label(at: Span) -> Text { "No label, on line {at.row + 1} of the form" }

pub fn without_colon(label: Str) -> Str { label.trim_suffix(":").trim_suffix("：").trim_end() }
