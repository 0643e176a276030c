import ./helpers { print_of }

test "a print lasts four times as long on grass as on stone, and not at all on water" {
  var trails = Trails()
  trails.add([print_of(:bakery, 0, 1, 600, ground: :grass)])
  trails.add([print_of(:bakery, 0, 2, 600, ground: :stone)])
  trails.add([print_of(:bakery, 0, 3, 600, ground: :water)])
  var ticks_lasted = [0; 4]
  for _ in 0..1000 {
    for cell in 1..=3 { ticks_lasted[cell] += trails.sniff(cell).size }
    trails.fade()
  }

  expect ticks_lasted == [0, 600, 150, 0]
}

test "scents lie in layers, and prints of one scent don't add up" {
  var trails = Trails()
  trails.add([print_of(:bakery, 0, 1, 500)])
  trails.add([print_of(:bakery, 0, 1, 300)])
  trails.add([print_of(:dairy, 0, 1, 700)])
  expect trails.sniff(1).map(whiff => (whiff.scent, whiff.strength))
    == [(:dairy, 700), (:bakery, 500)]
}

test "digging up a cell wipes only that cell" {
  var trails = Trails()
  trails.add([print_of(:bakery, 0, 1, 600)])
  trails.add([print_of(:bakery, 0, 2, 600)])
  trails.wipe(1)
  expect trails.sniff(1).is_empty() and trails.sniff(2).size == 1
}
