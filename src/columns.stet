// Lays out a table that's given a column at a time.
import unicode

pub type Column { heading: Text, alignment: unicode.Align, cells: List<Text> }

pub fn Column.new(take heading: Text, alignment: unicode.Align, take cells: List<Text>) -> Column {
  Column { heading, alignment, cells }
}

// Gives each cell that many rows, of which all but the first are blank.
pub fn Column.spread(edit self, rows: [Size]) {
  require rows.size == @cells.size

  for at, cell in take replace(edit @cells, []) {
    next = @cells.size + rows[at]
    @cells.push(cell)
    @cells.grow_to(next, "")
  }
}

// The table's lines, after a blank one. The columns have to be equally long.
pub fn indented_table(columns: [Column]) -> List<Text> {
  claim result.size > 0 and result[0] == ""

  var rows = [columns.map(column => column.heading)].list()
  for at in 0..columns[0].cells.size { rows.push(columns.map(column => column.cells[at])) }

  var lines: List<Text> = [""]
  for line in unicode.format_table(rows, columns.map(column => column.alignment)).lines() {
    lines.push("  {line}")
  }

  lines
}
