fn print_on(
  cell: Cell,
  ground: Ground,
  scent: Source = :bakery,
  strength: Strength = 600,
) -> Print {
  Print { scent, carrier: :ada, step: 1, from: 0, cell, to: 0, ground, strength }
}

test "a print lasts four times as long on grass as on stone, and not at all on water" {
  var trails = Trails()
  trails.add([print_on(1, :grass)])
  trails.add([print_on(2, :stone)])
  trails.add([print_on(3, :water)])
  var ticks_lasted = [0; 4]
  for _ in 0..1000 {
    for cell in 1..=3 { ticks_lasted[cell] += trails.sniff(cell).size }
    trails.fade()
  }

  expect ticks_lasted == [0, 600, 150, 0]
}

test "scents lie in layers, and prints of one scent don't add up" {
  var trails = Trails()
  trails.add([print_on(1, :grass, strength: 500)])
  trails.add([print_on(1, :grass, strength: 300)])
  trails.add([print_on(1, :grass, scent: :dairy, strength: 700)])
  expect trails.sniff(1).map(whiff => (whiff.scent, whiff.strength))
    == [(:dairy, 700), (:bakery, 500)]
}

test "digging up a cell wipes only that cell" {
  var trails = Trails()
  trails.add([print_on(1, :grass)])
  trails.add([print_on(2, :grass)])
  trails.wipe(1)
  expect trails.sniff(1).is_empty() and trails.sniff(2).size == 1
}
