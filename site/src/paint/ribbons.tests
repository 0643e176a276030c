import ../rules/helpers { at_dawn, clearing }

fn bread_ribbons(row: Str) -> List<List<Int>> {
  ribbons = ribbons_of(at_dawn(clearing([row])).nose.trails.prints)
  ribbons
    .filter(ribbon => ribbon.scent == :bakery)
    .map(ribbon => ribbon.prints.map(print => Int(print.cell)))
}

test "a ribbon runs on over grass, and breaks at water and where it has faded" {
  expect bread_ribbons("A....Kk") == [[4, 3, 2, 1, 0]]
  expect bread_ribbons(each("A.~..Kk", "A.o..Kk")) == [[4, 3], [1, 0]]
}
