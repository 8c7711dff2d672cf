// Stacks the cells of a form's frames into panels, which are the boxes that a reader sees.
import ./cells { Cell, Holds }
import ./picture { Picture, is_rule }
import ./sheet { Sheet, Span }

// Cells with the same walls that are stacked with no rule between them.
pub data Panel {
  top: Size,
  holds: List<Holds> = [],           // from the top down
  is_under_prompt: List<Bool> = [],  // for each cell, with only empty ones between
  is_marked: Bool = false,
  first_text_row: Size? = none,
  last_text_row: Size? = none,
  row_label_row: Size? = none,  // the first in which it names the space to its right
  is_under_heading: Bool,       // there's text between the same walls, above a rule
}

pub type Frames {
  pub readonly rows: List<List<Cell>>,  // without those that are part of a rule
  panels: List<Panel>,
  panel_ids: List<List<Size>>,  // for each cell of each row
}

// Takes each row's cells, and the spans of those that hold a value.
pub fn Frames.new(picture: Picture, take rows: List<List<Cell>>, values: Set<Span>) -> Frames {
  for edit row in rows {
    for edit cell in row {
      if values.has(cell.span) { cell.holds = :value }
    }

    row.retain(cell => cell.holds == :value or not cell.is_dashes)
  }

  var frames = Frames { rows: [], panels: [], panel_ids: [] }
  for row in take rows {
    var ids = List<Size>()
    for at, cell in row {
      id = frames.panel_for(picture, cell)
      frames.panels[id].add(cell.holds, row.get(at + 1)?.holds)
      ids.push(id)
    }

    frames.rows.push(row)
    frames.panel_ids.push(ids)
  }

  frames
}

// Returns the panel of the cell above, or else begins one.
fn Frames.panel_for(edit self, picture: Picture, cell: Cell) -> Size {
  row = cell.span.row
  if @position_in(row - 1, cell) is some(at) { return @panel_ids[row - 1][at] }

  is_under_heading = is_rule(picture.at(row - 1, cell.span.middle()))
    and @with_same_walls(cell, row - 2) is some(above)
    and @panel_of(above).has_heading()
  @panels.push(Panel { top: row, is_under_heading })
  @panels.size - 1
}

pub fn Frames.panel_of(self, cell: Cell) -> read Panel {
  at = @position_in(cell.span.row, cell) else panic("a cell is in its own row")
  @panels[@panel_ids[cell.span.row][at]]
}

// Returns the cell of another row that has the same walls.
pub fn Frames.with_same_walls(self, cell: Cell, row: Int) -> Cell? {
  at = try @position_in(row, cell)
  @rows[row][at]
}

fn Frames.position_in(self, row: Int, cell: Cell) -> Size? {
  others = try @rows.get(row)
  at = others.partition_point(other => other.span.start < cell.span.start)
  if cell.has_same_walls(try others.get(at)) { at } else { none }
}

fn Panel.add(edit self, holds: Holds, on_right: Holds?) {
  row = @top + @holds.size
  is_under_prompt = @holds.last() is some(above)
    and (above.is_prompt or (above == :nothing and @is_under_prompt.last() == true))
  @is_under_prompt.push(is_under_prompt)
  @holds.push(holds)
  if holds == :marks { @is_marked = true }
  if not holds.is_text { return }

  @first_text_row = @first_text_row else row
  @last_text_row = row
  if on_right is some(:nothing | :line | :marks) { @row_label_row = @row_label_row else row }
}

pub fn Panel.has_heading(self) -> Bool { @is_under_heading or @first_text_row is not none }

pub fn Panel.bottom(self) -> Int { @top + @holds.size - 1 }

test "cells with the same walls make a panel, up to a rule" {
  picture = Picture(Sheet("| A: | B |\n|----|---|\n| C  |   |\n|    |   |"))
  frames = Frames(picture, cells.find(picture, [[], [], [], []]), Set())
  expect frames.panels.map(panel => panel.holds)
    == [[:worded_prompt], [:words], [:words, :nothing], [:nothing, :nothing]]
  expect frames.panels[2].row_label_row == 2 and frames.panels[3].is_under_heading
}
