// Reads the buried beds along a line across the map, for the slice to draw.
import shading { Vec2, floor, mix, vec2 }
import ./grid { meters }
import ./rules/column { Column }
import ./rules/pile { Bed }
import ./rules/seabed { Seabed }

// A section is a row of cores, each of which is cut into equal samples from the volcano's floor up
// to the surface.
pub const core_count = 160
pub const samples_in_core = 128

pub data Cut { from: Vec2 = vec2(6, 80), to: Vec2 = vec2(154, 80) }

// Moves the cut sideways until it passes through a place, or centers it on one that's beyond its
// ends.
pub fn Cut.through(self, place: Vec2) -> Cut {
  (span, offset) = (@to - @from, place - @from)
  sideways = span.normalize_or_zero().perpendicular()
  is_beside = 0 < offset.dot(span) < span.length_squared()
  shift = if is_beside { sideways * offset.dot(sideways) } else { offset - span / 2 }
  Cut { from: @from + shift, to: @to + shift }
}

// The shares of each material in a sample, with basalt as the rest, and the century it dates from.
pub data Sample { reef: F32 = 0, rubble: F32 = 0, sand: F32 = 0, century: F32 = 0 }

// `floors` has the height on the island of each core's bottom, in meters.
pub data Section { floors: List<F32>, samples: List<Sample> }

pub fn Section.new(bed: Seabed, cut: Cut) -> Section {
  var floors = List.filled(core_count, F32(0))
  var samples = List.filled(core_count * samples_in_core, Sample {})
  for index in 0..core_count {
    place = cut.from.mix(cut.to, (F32(index) + 0.5) / core_count)
    start = index * samples_in_core
    for corner in [vec2(-0.5, -0.5), vec2(0.5, -0.5), vec2(-0.5, 0.5), vec2(0.5, 0.5)] {
      // A core is a blend of the four nearest columns.
      gap = ((place + corner).map(floor) + 0.5 - place).abs()
      weight = (1 - gap.x) * (1 - gap.y)
      ground = bed.columns[grid.cell_at(place + corner)]
      floors[index] += meters(ground.floor) * weight
      add_column(edit samples[start..start + samples_in_core], ground, bed.century, weight)
    }
  }

  Section { floors, samples }
}

fn add_column(edit core: [Sample], ground: Column, now: Size, weight: F32) {
  if ground.top() == ground.floor { return }
  scale = samples_in_core / F32(ground.top() - ground.floor)
  loose = [
    Bed { material: :rubble, thickness: ground.rubble, began: now, ended: now },
    Bed { material: :sand, thickness: ground.sand, began: now, ended: now },
  ]

  var height: F32 = 0
  for bed in ground.rock.list() { height = add_bed(edit core, bed, height, scale, weight) }
  for bed in loose { height = add_bed(edit core, bed, height, scale, weight) }
}

// Shares a bed among the samples that it overlaps, and returns its top. Heights are in samples.
fn add_bed(edit core: [Sample], bed: Bed, bottom: F32, scale: F32, weight: F32) -> F32 {
  top = bottom + F32(bed.thickness) * scale
  last = samples_in_core - 1
  for index in bottom.to_int_clamped(0, last)..=top.to_int_clamped(0, last) {
    (low, high) = (max(bottom, F32(index)), min(top, F32(index) + 1))
    if high <= low { continue }
    share = (high - low) * weight
    edit sample = core[index]
    sample.century += share
      * mix(F32(bed.began), F32(bed.ended), ((low + high) / 2 - bottom) / (top - bottom))
    match bed.material {
      :reef => sample.reef += share
      :rubble => sample.rubble += share
      :sand => sample.sand += share
      :basalt => {}
    }
  }

  top
}
