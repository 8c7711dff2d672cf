// A form as a straight list.
import ./sheet { Span }
import ./spaces { Space }

// `at` is where the question begins on the form, which decides its place in the list.
pub data Question { at: Span, label: Text, space: Space }
