import shading { abs }

// The west half has two meters of reef, under one of sand and one of lava from a century later.
fn layered_seabed() -> Seabed {
  var bed = Seabed(List.filled(grid.cell_count, -20_000))
  west = List.filled_by(grid.cell_count, cell => cell).filter(cell => cell % grid.side < 80)
  for cell in west { _ = bed.grow(cell, 3000) }
  bed.pass_century()
  for cell in west {
    bed.shatter(cell, 1000)
    bed.grind(cell, 1000)
    bed.pour_lava(cell, 1000)
  }

  bed
}

fn is_near(a: Sample, b: Sample) -> Bool {
  abs(a.reef - b.reef)
      + abs(a.rubble - b.rubble)
      + abs(a.sand - b.sand)
      + abs(a.century - b.century)
    < 0.001
}

test "a core shows each bed in its place, with its age" {
  section = Section(layered_seabed(), Cut { from: vec2(10, 30), to: vec2(150, 120) })
  expect abs(section.floors[0] + 20) < 0.001
  expect section.samples[..64].all(sample => is_near(sample, Sample { reef: 1 }))
  expect section.samples[64..96].all(sample => is_near(sample, Sample { sand: 1, century: 1 }))
  expect section.samples[96..128].all(sample => is_near(sample, Sample { century: 1 }))
  expect section.samples[90 * samples_in_core..].all(sample => sample == Sample {})
}

test "age runs evenly up through a bed that grew over many centuries, and on into the next" {
  var bed = Seabed(List.filled(grid.cell_count, -20_000))
  for _ in 0..=239 {
    for cell in 80 * grid.side..81 * grid.side { _ = bed.grow(cell, 50) }
    bed.pass_century()
  }

  // There are two beds, of 120 centuries each.
  core = Section(bed, Cut { from: vec2(10, 80.5), to: vec2(150, 80.5) }).samples[..samples_in_core]
  for index, sample in core {
    expect abs(sample.century - 239 * (F32(index) + 0.5) / samples_in_core) < 1
  }
}

test "a cut may have no length, or run off the map" {
  cut = Cut { from: vec2(-500, 900), to: each(vec2(-500, 900), vec2(700, -40)) }
  expect Section(layered_seabed(), cut).floors.all(height => abs(height + 20) < 0.001)
}

expect Cut {}.through(vec2(33, 50)) == Cut { from: vec2(6, 50), to: vec2(154, 50) }

test "a short cut comes to a place that's beyond its end" {
  short = Cut { from: vec2(20, 80), to: vec2(40, 80) }
  expect short.through(vec2(130, 60)) == Cut { from: vec2(120, 60), to: vec2(140, 60) }
}

fn place_at(x: u8, y: u8) -> Vec2 { vec2(F32(x), F32(y)) }

test "any cut can be moved through any place, and keeps its length and its heading" (
  from: (u8, u8),
  to: (u8, u8),
  clicked: (u8, u8),
) {
  cut = Cut { from: place_at(from.0, from.1), to: place_at(to.0, to.1) }
  place = place_at(clicked.0, clicked.1)
  moved = cut.through(place)
  expect ((moved.to - moved.from) - (cut.to - cut.from)).length() < 0.01

  // Going by way of the place is no further than going straight.
  expect (place - moved.from).length() + (moved.to - place).length()
    < (cut.to - cut.from).length() + 0.01
}
