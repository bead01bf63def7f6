// Which chapter of its life the island is in, by how much there is of each kind of ground.
import ../grid { Cell, Field, meters }
import ../rules/seabed { Seabed }

pub table Chapter | title: Str         | story: Str {
  volcano         | "Volcanic island"  | "Coral takes hold wherever the water is shallow and clear."
  fringing        | "Fringing reef"    | "The reef hugs the shore, and builds upward as the island sinks."
  barrier         | "Barrier reef"     | "The rim keeps up with the sea, and a lagoon opens behind it."
  almost_atoll    | "Almost an atoll"  | "Only the last peaks of the volcano still stand in the lagoon."
  atoll           | "Atoll"            | "The volcano has gone. All that's left was made by coral and waves."
  stranded        | "Stranded reef"    | "The sea has fallen, and left the old reef high and dry."
  sunken_reef     | "Sunken reef"      | "The sea has outrun the reef, and only the volcano stands above it."
  sunken_bank     | "Sunken bank"      | "The sea has outrun the reef. Lower it, and the coral may recover."
  drowned         | "Drowned seamount" | "No light reaches it now. Raise a new volcano to begin again."
}

// The ebb may still run over a rim that has sunk, but there's no lagoon for it to drain.
pub fn Chapter.has_sunk(self) -> Bool { self is :sunken_reef | :sunken_bank | :drowned }

// Somewhere the volcano's floor, or the top of a bed of lava, is above the sea.
pub spec fn has_dry_basalt(bed: Seabed) -> Bool {
  any column in bed.columns {
    column.floor > bed.waterline or any index, layer in column.beds() {
      layer.material == :basalt
        and column.floor + column.beds()[..=index].sum(lower => lower.thickness) > bed.waterline
    }
  }
}

// Loose sand or rubble can make land of basalt that's under the sea, but that isn't the volcano.
pub fn is_volcano(bed: Seabed, cell: Cell) -> Bool {
  claim if result { has_dry_basalt(bed) }

  bed.columns[cell].bedrock() == :basalt and bed.columns[cell].rock_top > bed.waterline
}

// These are in meters. A rim is reef or sand that's over `thinnest_rim` thick, and lies between
// `highest_rim` above the sea and `deepest_rim` below it.
const highest_rim = 10
const deepest_rim = 8
const thinnest_rim = 5
const thinnest_sunken_reef = 15
const shallowest_calm = 8

// Calm water has less of the waves' energy than this, whatever the swell's force. A swell of 100%
// has 1.
const roughest_calm = 0.05

// How many cells there are of each kind.
pub data Areas {
  volcano: Int = 0,
  stranded: Int = 0,  // Reef or sand that's higher than a rim.
  rim: Int = 0,
  sunken: Int = 0,     // Deeper than a rim, and too thick to be a young reef on its way up.
  deep_calm: Int = 0,  // It only names the chapter. The lagoon that a pass needs is in passes.stet.
  lit: Int = 0,
}

pub fn Areas.new(bed: Seabed, energy: Field) -> Areas {
  claim result.volcano == 0 or has_dry_basalt(bed)

  var areas = Areas {}
  grid.each_cell(cell => {
    invariant areas.volcano == 0 or has_dry_basalt(bed)

    depth = meters(bed.depth(cell))
    thickness = meters(bed.columns[cell].top() - bed.columns[cell].floor)
    if bed.depth(cell) <= seabed.light_reach { areas.lit += 1 }
    if depth > shallowest_calm and energy[cell] < roughest_calm { areas.deep_calm += 1 }

    // Lava that's under water is neither the volcano nor a reef, however thick.
    if depth >= 0 and bed.columns[cell].bedrock() == :basalt { return }
    if is_volcano(bed, cell) {
      areas.volcano += 1
    } else if depth < -highest_rim {
      areas.stranded += 1
    } else if depth < deepest_rim and thickness > thinnest_rim {
      areas.rim += 1
    } else if thickness > thinnest_sunken_reef {
      areas.sunken += 1
    }
  })

  areas
}

// These are in cells.
const largest_dry_flat = 600  // With any more that high, the reef is stranded.
const smallest_rim = 300
const smallest_sunken_reef = 300
const smallest_whole_volcano = 250  // Anything less is its last peaks.
const least_calm_behind_a_barrier = 400

pub fn Areas.chapter(self) -> Chapter {
  if @lit == 0 { return :drowned }
  if @stranded > largest_dry_flat { return :stranded }
  if @rim < smallest_rim {
    if @volcano == 0 { return :sunken_bank }
    return if @sunken < smallest_sunken_reef { :volcano } else { :sunken_reef }
  }

  if @volcano == 0 { return :atoll }
  if @volcano < smallest_whole_volcano { return :almost_atoll }
  if @deep_calm < least_calm_behind_a_barrier { :fringing } else { :barrier }
}
