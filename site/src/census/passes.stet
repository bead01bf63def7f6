// Counts the passes, which join a lagoon to the open sea.
import ../grid { Cell, Field, meters }
import ../rules/seabed { Seabed }
import ./patches { borders, patches_of }

// A current is wherever the ebb's scour is over this.
const weakest_current = 0.4

// A current's channel is the part of it that's over this many meters deep.
const shallowest_channel = 6

// Sheltered water gets less than `shelter` of the swell, and a mouth gets at least `exposure`.
const shelter = 0.2
const exposure = 0.3

// These are in cells, and a hundred are about a third of a square kilometer.
const smallest_lagoon = 100
const smallest_open_sea = 5
const smallest_channel = 5
const smallest_mouth = 5

// A pass has a current that runs deep, with a lagoon at one end and the open sea at the other.
// Scour alone won't do, since it lingers where the sea has been dragged away or lava has come.
pub fn count_passes(bed: Seabed, energy: Field, scour: Field) -> Size {
  swell = energy.max() else panic("the map has no cells")
  waters = waters_of(bed, energy, scour, swell)
  currents = patches_of(smallest_channel, cell => waters[cell] == :current).filter(
    current => has_channel(bed, current)
      and borders(current, cell => waters[cell] == :lagoon)
      and borders(current, cell => waters[cell] == :open_sea)
  )

  // Neighboring gaps can share a current in the lagoon, but each has its own mouth on the sea. A
  // narrow gap's may be too small to find.
  mouths = patches_of(
    smallest_mouth,
    cell => waters[cell] == :current and energy[cell] >= exposure * swell,
  ).filter(mouth => borders(mouth, cell => waters[cell] == :open_sea))
  currents.sum(current => max(mouths.count(mouth => current.has(mouth[0])), 1))
}

fn has_channel(bed: Seabed, current: [Cell]) -> Bool {
  current.count(cell => meters(bed.depth(cell)) > shallowest_channel) >= smallest_channel
}

// A `lagoon` is sheltered water of any depth, and `sheltered` water is too small to be one. `rough`
// water is cut off from the open sea.
type Water = dry | current | sheltered | lagoon | rough | open_sea

fn waters_of(bed: Seabed, energy: Field, scour: Field, swell: F32) -> List<Water> {
  var waters = List.filled_by(grid.cell_count, cell => {
    if bed.depth(cell) <= 0 { return Water.dry }
    if scour[cell] > weakest_current { return :current }
    if energy[cell] < shelter * swell { :sheltered } else { :rough }
  })

  for patch in patches_of(smallest_lagoon, cell => waters[cell] == :sheltered) {
    for cell in patch { waters[cell] = :lagoon }
  }

  for patch in patches_of(smallest_open_sea, cell => waters[cell] == :rough) {
    if not borders(patch, grid.is_in_the_deep) { continue }
    for cell in patch { waters[cell] = :open_sea }
  }

  waters
}
