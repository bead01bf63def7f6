// Takes stock of the island, so that the page can say what it has become.
import ./grid { Cell, Field, meters, side }
import ./rules/seabed { Seabed }

pub table Chapter | title: Str         | story: Str {
  volcano         | "Volcanic island"  | "Coral takes hold wherever the water is shallow and clear."
  fringing        | "Fringing reef"    | "The reef hugs the shore, and builds upward as the island sinks."
  barrier         | "Barrier reef"     | "The rim keeps up with the sea, and a lagoon opens behind it."
  almost_atoll    | "Almost an atoll"  | "Only the last peaks of the volcano still stand in the lagoon."
  atoll           | "Atoll"            | "The volcano has gone. All that's left was made by coral and waves."
  stranded        | "Stranded reef"    | "The sea has fallen, and left the old reef high and dry."
  flooded         | "Sunken reef"      | "The sea has outrun the reef, and only the volcano stands above it."
  drowning        | "Sunken bank"      | "The sea has outrun the reef. Lower it, and the coral may recover."
  drowned         | "Drowned seamount" | "No light reaches it now. Raise a new volcano to begin again."
}

pub data Census { chapter: Chapter = :volcano, islets: Size = 0, passes: Size = 0 }

// `energy` is that of the waves, and `scour` that of the ebb.
pub fn Census.new(bed: Seabed, energy: Field, scour: Field) -> Census {
  // The caption never calls a reef sunken or drowned while it counts a pass.
  claim if result.chapter is :flooded | :drowning | :drowned { result.passes == 0 }

  // Nor does it say that the volcano stands when no basalt is above the sea.
  claim if result.chapter is :volcano | :fringing | :barrier | :almost_atoll | :flooded {
    has_dry_basalt(bed)
  }

  lands = patches(cell => bed.depth(cell) < 0)
  chapter = chapter_of(Areas(bed, energy))
  Census {
    chapter,
    islets: lands.count(land => not land.any(cell => is_volcano(bed, cell))),
    passes: if has_sunk(chapter) { 0 } else { count_passes(bed, energy, scour) },
  }
}

// Somewhere the volcano's floor, or the top of a bed of lava, is above the sea.
spec fn has_dry_basalt(bed: Seabed) -> Bool {
  any column in bed.columns {
    column.floor > bed.waterline or any index, layer in column.beds() {
      layer.material == :basalt
        and column.floor + column.beds()[..=index].sum(lower => lower.thickness) > bed.waterline
    }
  }
}

// The ebb may still run over a rim that has sunk, but there's no lagoon for it to drain.
fn has_sunk(chapter: Chapter) -> Bool { chapter is :flooded | :drowning | :drowned }

// Loose sand or rubble can make land of basalt that's under the sea, but that isn't the volcano.
fn is_volcano(bed: Seabed, cell: Cell) -> Bool {
  claim if result { has_dry_basalt(bed) }

  bed.columns[cell].bedrock() == :basalt and bed.columns[cell].rock_top > bed.waterline
}

// A pass has a current that runs deep, with a lagoon at one end and the open sea at the other.
// Scour alone won't do, since it lingers where the sea has been dragged away or lava has come.
fn count_passes(bed: Seabed, energy: Field, scour: Field) -> Size {
  swell = energy.max() else panic("the map has no cells")
  waters = waters_of(bed, energy, scour, swell)
  currents = patches(cell => waters[cell] == :current).filter(
    current => current.count(cell => meters(bed.depth(cell)) > 6) >= smallest_patch
      and borders(current, cell => waters[cell] == :lagoon)
      and borders(current, cell => waters[cell] == :open_sea)
  )

  // Neighboring gaps can share a current in the lagoon, but each has its own mouth on the sea. A
  // narrow gap's may be too small to find.
  mouths = patches(cell => waters[cell] == :current and energy[cell] >= exposure * swell)
    .filter(mouth => borders(mouth, cell => waters[cell] == :open_sea))
  currents.sum(current => max(mouths.count(mouth => current.has(mouth[0])), 1))
}

// The mouth of a pass gets at least this share of the swell.
const exposure = 0.3

// `sheltered` water is too small to be a lagoon, and `rough` water is cut off from the open sea.
type Water = dry | current | sheltered | lagoon | rough | open_sea

// Water is sheltered if it gets less than this share of the swell.
const shelter = 0.2

// This many cells are about a third of a square kilometer.
const smallest_lagoon = 100

fn waters_of(bed: Seabed, energy: Field, scour: Field, swell: F32) -> List<Water> {
  var waters = List.filled_by(grid.cell_count, cell => {
    if bed.depth(cell) <= 0 { return Water.dry }
    if scour[cell] > 0.4 { return :current }
    if energy[cell] < shelter * swell { :sheltered } else { :rough }
  })

  for patch in patches(cell => waters[cell] == :sheltered) {
    if patch.size < smallest_lagoon { continue }
    for cell in patch { waters[cell] = :lagoon }
  }

  for patch in patches(cell => waters[cell] == :rough) {
    if not borders(patch, grid.is_in_the_deep) { continue }
    for cell in patch { waters[cell] = :open_sea }
  }

  waters
}

// How many cells there are of each kind. `rim` is thick reef or sand near the surface, and `sunken`
// lies deeper, but is too thick to be a young reef on its way up.
data Areas {
  volcano: Int = 0,
  stranded: Int = 0,
  rim: Int = 0,
  sunken: Int = 0,
  lagoon: Int = 0,
  lit: Int = 0,
}

fn Areas.new(bed: Seabed, energy: Field) -> Areas {
  claim result.volcano == 0 or has_dry_basalt(bed)

  var areas = Areas {}
  grid.each_cell(cell => {
    invariant areas.volcano == 0 or has_dry_basalt(bed)

    depth = meters(bed.depth(cell))
    thickness = meters(bed.columns[cell].top() - bed.columns[cell].floor)
    if bed.depth(cell) <= seabed.light_reach { areas.lit += 1 }
    if depth > 8 and energy[cell] < 0.05 { areas.lagoon += 1 }

    // Lava that's under water is neither the volcano nor a reef, however thick.
    if depth >= 0 and bed.columns[cell].bedrock() == :basalt { return }
    if is_volcano(bed, cell) {
      areas.volcano += 1
    } else if depth < -10 {
      areas.stranded += 1
    } else if depth < 8 and thickness > 5 {
      areas.rim += 1
    } else if thickness > 15 {
      areas.sunken += 1
    }
  })

  areas
}

fn chapter_of(areas: Areas) -> Chapter {
  if areas.lit == 0 { return :drowned }
  if areas.stranded > 600 { return :stranded }
  if areas.rim < 300 {
    if areas.volcano == 0 { return :drowning }
    return if areas.sunken < 300 { :volcano } else { :flooded }
  }

  if areas.volcano == 0 { return :atoll }
  if areas.volcano < 250 { return :almost_atoll }
  if areas.lagoon < 400 { :fringing } else { :barrier }
}

// Anything with fewer cells than this is too small to count.
const smallest_patch = 5

// From a cell to those that it touches.
const ways = [1, -1, side, -side]

fn borders(patch: [Cell], is_beside: fn(Cell) -> Bool) -> Bool {
  patch.any(cell => ways.any(way => is_beside(cell + way)))
}

// Groups the cells that pass a test with those that they touch.
fn patches(belongs: fn(Cell) -> Bool) -> List<List<Cell>> {
  var is_waiting = List.filled(grid.cell_count, false), found = List<List<Cell>>()
  grid.each_cell(cell => { is_waiting[cell] = belongs(cell) })
  for cell in 0..grid.cell_count {
    if is_waiting[cell] { found.push(flood(edit is_waiting, cell)) }
  }

  found.filter(patch => patch.size >= smallest_patch)
}

fn flood(edit is_waiting: List<Bool>, start: Cell) -> List<Cell> {
  var patch = List<Cell>()
  var frontier: List<Cell> = [start]
  while frontier.pop() is some(cell) {
    if not replace(edit is_waiting[cell], false) { continue }
    patch.push(cell)
    for way in ways { frontier.push(cell + way) }
  }

  patch
}
