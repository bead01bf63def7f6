import ../testing/seabeds { bare_seabed, from_middle, round_field }

// Grows this much reef on a cell, and grinds it all to sand.
fn heap_sand(edit bed: Seabed, cell: Cell, amount: Size) {
  _ = bed.grow(cell, amount)
  bed.shatter(cell, amount)
  bed.grind(cell, amount)
}

fn settle(edit bed: Seabed, depths: Field) {
  for _ in 0..20 {
    step(edit bed, depths)
    bed.pass_century()
  }
}

test "sand on the outer slope slides into the deep, and is still counted" {
  depths = round_field(out => max(10, 10 + (out - 76) * 40))
  var bed = bare_seabed(depths)
  heap_sand(edit bed, from_middle(76, 0), 1000)
  settle(edit bed, depths)
  expect bed.budget == seabed.Budget { taken: 1000, deep: 1000 }
}

test "thick sand on a lagoon's floor sets into a bed, where coral can live again" {
  depths = round_field(_ => 25)
  var bed = bare_seabed(depths)
  cell = from_middle(0, 0)
  heap_sand(edit bed, cell, 1600)
  expect not bed.is_habitable(cell)
  settle(edit bed, depths)
  expect bed.columns[cell].bedrock() == :sand and bed.is_habitable(cell)
}

test "reef at the top of a cliff falls to its foot as rubble" {
  depths = round_field(out => if out < 20 { 30 } else { 200 })
  var bed = bare_seabed(depths)
  _ = bed.grow(from_middle(19, 0), 1000)
  settle(edit bed, depths)
  expect bed.columns[from_middle(20, 0)].rubble == 1000
}
