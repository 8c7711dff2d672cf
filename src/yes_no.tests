// Draws questions that have "Y/N" after them, in each place that a label can be.
import ./form { Form }
import ./helpers { asked }

// Each Q is a question and its "Y/N".
const layouts: List<Text> = [
  "Q",
  "Q\nQ",
  "Q\n\n\n\nThanks",
  "Q          Q",
  "Name:          Q",
  "Have you ever\nbeen Q",
  "1.  Q",
  "Q ___",
  "Q___",
  "Q     [_][_]",
  "Q ___  Q ___",
  "Name: ___  Q ___",
  "___  Q",
  "Q\n___",
  "Q\n{"_".repeat(70)}",
  "___\nQ",
  "| Q |      |",
  "Q  [ ] Now  [ ] Once",
  "Q\nIf so, how many:  {"_".repeat(40)}",
  "Ref: ___\nQ          Q\nShift:  [ ] Day  [ ] Night  [ ] Weekend  [ ] Holiday",
]

test "a Y/N may have a colon or an aside after it" {
  expect asked("Drive?   (Y/N): ___") == "Drive? (Y/N)=3"
  expect asked("Drive?   Y/N (in ink) ___") == "Drive? Y/N (in ink)=3"
}

test "a Y/N is only part of a question that's directly before it" {
  expect asked("Drive   Y/N ___") == "[Drive]; Y/N=3"
  expect asked("Drive? ___  Y/N ___") == "Drive?=3; Y/N=3"
  expect asked("| Drive? | Y/N ___ |") == "[Drive?]; Y/N=3"
  expect asked("Drive?   Y/N/Maybe ___") == "[Drive?]; Y/N/Maybe=3"
}

test "a question keeps the room after its Y/N when a drawn space comes next" {
  expect asked("Smoker?   Y/N\n{each("", "\n")}How many? ___") == "Smoker? Y/N=66; How many?=3"
}

test "a Y/N that heads a column isn't part of the heading before it" {
  headings = "Item:        Y/N    Comments"
  expect asked("{headings}\n{each("", "\n")}Fire exits   ___    ________")
    == "[Item:]; Fire exits, Y/N=3; Fire exits, Comments=8"
  expect asked("Item:        Y/N\n----------   ---\nFire exits   ___")
    == "[Item:]; Fire exits, Y/N=3"
  expect asked("_______   ___\nSmoker?   Y/N") == "Smoker?=7; Y/N=3"
}

type Gap = Int where 2 <= it <= 30

fn drawn(layout: Str, label: Str) -> Text { layout.replace("Q", label) }

test "a question and its Y/N are one label with no note, however far apart they are" (
  gap: Gap,
  has_tab: Bool,
) {
  (question, hint) = (each("Ill?", "Do you smoke:", "喫煙？"), each("Y/N", "(Y/N)", "Yes/No"))
  for layout in layouts {
    text = drawn(layout, question + " ".repeat(gap) + (if has_tab { "\t" } else { "" }) + hint)
    wording = asked(text)
    expect (text, wording.count("{question} {hint}"), wording.count(hint))
      == (text, layout.count("Q"), layout.count("Q"))
    expect (text, Form(text).questions().count(own => own.label.contains(hint)))
      == (text, layout.count("Q"))
  }
}
