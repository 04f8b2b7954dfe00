test "each column keeps its heading and alignment, and a cell can span rows" {
  var names = Column("name", :left, ["a", "longer"])
  names.spread([2, 1])
  expect indented_table([names, Column("kg", :right, ["1", "200", "30"])])
    == ["", "  name     kg", "  a         1", "          200", "  longer   30"]
}
