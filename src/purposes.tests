import ./reading { Reading }
import ./sheet { Sheet }

// Shows the role of each phrase, in reading order.
fn roles(text: Str) -> Text {
  whole = Reading(Layout(Sheet(text)))
  List
    .filled_by(whole.layout.items.size, id => id)
    .filter(id => whole.layout.is_text(id))
    .map(id => whole.role(id).name)
    .join(" ")
}

test roles {
  "JOB\n\nTitle: ____\n\nThank you."              => "section chosen note"
  "Shift: [ ] Day  [ ] Night"                     => "placed placed placed"
  "Name of the person who\nsaw it: ____"          => "lead_in chosen"
  "       Amount\nHotel  ______\n       In euros" => "heading chosen caption"
  "[ ] I work for\n    Acme Ltd"                  => "placed caption"
}
