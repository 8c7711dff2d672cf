import ./marks

fn phrases_of(line: Str) -> List<Text> {
  sheet = Sheet(line)
  picture = Picture(sheet)
  find(sheet, picture, 0, marks.find(picture).0).map(phrase => phrase.text)
}

test phrases_of {
  "First name____Last name ____"    => ["First name", "Last name"]
  "Date  Item\tAmount | Paid"       => ["Date", "Item", "Amount", "Paid"]
  "1.   Name     : ____."           => ["1. Name:"]
  "Read this first.  Then sign it." => ["Read this first. Then sign it."]
  "Total...... $____"               => ["Total"]
  "Total . . . . . ____"            => ["Total"]
  "+--- Details ---+"               => ["Details"]
  "== 名前 =="                      => ["名前"]
  "Name\u{1b}[2J"                   => ["Name[2J"]
  "┌──────┐"                        => []
}
