// Draws questions that have "Y/N" after them, in each place that a label can be.
import ./form { Form }
import ./helpers { asked }

// Each Q is a question and its "Y/N".
const layouts: List<Text> = [
  "Q",
  "Q\nQ",
  "Q\n\n\n\nThanks",
  "Q          Q",
  "Name:          Q",
  "Have you ever\nbeen Q",
  "1.  Q",
  "Q ___",
  "Q___",
  "Q     [_][_]",
  "Q ___  Q ___",
  "Name: ___  Q ___",
  "___  Q",
  "Q\n___",
  "Q\n{"_".repeat(70)}",
  "___\nQ",
  "| Q |      |",
  "Q  [ ] Now  [ ] Once",
  "Q\nIf so, how many:  {"_".repeat(40)}",
  "Ref: ___\nQ          Q\nShift:  [ ] Day  [ ] Night  [ ] Weekend  [ ] Holiday",
]

type Gap = Int where 2 <= it <= 30

fn drawn(layout: Str, label: Str) -> Text { layout.replace("Q", label) }

test "a question and its Y/N are one label with no note, however far apart they are" (
  gap: Gap,
  has_tab: Bool,
) {
  (question, hint) = (each("Ill?", "Do you smoke:", "喫煙？"), each("Y/N", "(Y/N)", "Yes/No"))
  for layout in layouts {
    text = drawn(layout, question + " ".repeat(gap) + (if has_tab { "\t" } else { "" }) + hint)
    wording = asked(text)
    expect (text, wording.count("{question} {hint}"), wording.count(hint))
      == (text, layout.count("Q"), layout.count("Q"))
    expect (text, Form(text).questions().count(own => own.label.contains(hint)))
      == (text, layout.count("Q"))
  }
}
