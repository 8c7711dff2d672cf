// The places on a form where an answer may be written.
import ./sheet { Span }

// The room for one answer. Its slots are the only columns that the answer may change.
pub data Space { slots: List<Span>, kind: Kind }

pub type Kind =
  | lines  // each slot is a line of writing
  | boxes  // each slot takes one character

// A space as it's drawn on one row. The outline includes any brackets around the slots.
pub data Mark { outline: Span, space: Space }

pub fn line(slot: Span) -> Space { Space { slots: [slot], kind: :lines } }
