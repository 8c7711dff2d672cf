// Puts a form's sections, questions and remaining text into one list, in the order to read them.
import ./layout { Layout }
import ./questions { Question }
import ./sections { Section }
import ./sheet { Span }

pub type Entry = section(Text) | note(Text) | question(Question)

data Placed { section: Int, at: Span, entry: Entry }

// Text that hasn't been used for anything else becomes notes.
pub fn arrange(
  layout: Layout,
  is_used: [Bool],
  found: [Section],
  asked: [Question],
) -> List<Entry> {
  var all = asked.map(question => place(found, question.at, :question(question)))
  for id, item in layout.items {
    if item.content is :text(text) and not is_used[id] {
      all.push(place(found, item.span, :note(text)))
    } else if item.content is :value(text) and not text.is_empty() {
      all.push(place(found, item.span, :note(text)))
    }
  }

  for at, section in found {
    all.push(Placed {
      section: at,
      at: Span { row: section.row, start: 0, end: 0 },
      entry: :section(section.title),
    })
  }

  all.sort_by(placed => (placed.section, placed.at.row, placed.at.start))
  with_paragraphs(all)
}

fn place(found: [Section], at: Span, take entry: Entry) -> Placed {
  Placed { section: sections.containing(found, at) else -1, at, entry }
}

// Joins the notes that are on the same row, or on one row after another.
fn with_paragraphs(all: [Placed]) -> List<Entry> {
  var entries = List<Entry>()
  for at, placed in all {
    if placed.entry is :note(more)
        and edit entries.last() is some(:note(paragraph))
        and placed.at.row <= all[at - 1].at.row + 1 {
      paragraph.add(" {more}")
    } else {
      entries.push(placed.entry)
    }
  }

  entries
}
