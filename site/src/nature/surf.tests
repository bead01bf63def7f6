import ../testing/seabeds { bare_seabed, ring_depths, round_field }
import ./waves { Swell }

// The loose sand that lies between two distances from the middle.
fn sand_between(bed: Seabed, near: F32, far: F32) -> Int {
  var sand = 0
  for cell, out in round_field(out => out) {
    if near <= out < far { sand += bed.columns[cell].sand }
  }

  sand
}

test "surf turns a reef's edge to sand, and washes that inward" {
  var bed = bare_seabed(ring_depths()), surf = Surf(1)
  cover = round_field(out => if 38 <= out < 40 { 1 } else { 0 })
  sea = Sea(bed, Swell {})
  grid.each_cell(cell => { _ = bed.grow(cell, millimeters(cover[cell])) })
  for _ in 0..40 { surf.step(edit bed, sea, cover) }

  expect bed.budget.reef == 0 and bed.budget.sand > bed.budget.rubble > 0
  expect sand_between(bed, 20, 38) > bed.budget.sand * 9 / 10
  expect sand_between(bed, 40, 200) == 0
}

test "a steady supply of sand rises into islets, but no higher than storms can throw it" {
  var bed = bare_seabed(ring_depths()), surf = Surf(1)
  cover = round_field(out => if 38 <= out < 40 { 1 } else { 0 })
  sea = Sea(bed, Swell {})
  for _ in 0..60 {
    grid.each_cell(cell => { _ = bed.grow(cell, millimeters(cover[cell] * 0.5)) })
    surf.step(edit bed, sea, cover)
  }

  expect bed.columns.count(column => column.top() > 1000) > 100
  expect bed.columns.all(column => meters(column.top()) < berm_height + 1.5)
}
