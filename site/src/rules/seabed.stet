// The whole seabed, and the account of its mineral. Other modules can only change a Seabed through
// these methods, so the rules here hold whatever the waves, the storms or the viewer ask for.
import ./column { Column, Sediment, keeps_buried }

// Coral gets too little light below this depth, in millimeters.
pub const light_reach = 60_000

// This many millimeters of loose sand smother a cell.
pub const smothering_sand = 500

// `taken` is all the mineral that coral has ever taken from the sea, and the rest say where it is
// now. The unit is a layer one millimeter thick over one cell.
pub data Budget { taken: Int = 0, reef: Int = 0, rubble: Int = 0, sand: Int = 0, deep: Size = 0 }

// `waterline` is the height on the island at which the sea stands.
pub type Seabed {
  pub readonly columns: List<Column>,
  pub readonly budget: Budget = Budget {},
  pub readonly waterline: Int = 0,
  pub readonly century: Size = 0,
}
  // Mineral taken from the sea equals reef, rubble and sand, including what slid into the deep.
  claim @budget.taken == @budget.reef + @budget.rubble + @budget.sand + @budget.deep
  // The budget tells the truth about what's in the ground.
  claim @budget.reef == @columns.sum(column => column.holds(:reef))
  claim @budget.rubble == @columns.sum(column => column.holds(:rubble))
  claim @budget.sand == @columns.sum(column => column.holds(:sand))
  // The sum isn't made to balance by a debt.
  claim @budget.reef >= 0 and @budget.rubble >= 0 and @budget.sand >= 0
  // No rock is dated in the future.
  claim every column in @columns { column.is_laid_by(@century) }
  // These cover any method that's added later, so reef can't appear by a way that skips the rules
  // of `grow`, and mineral only enters the deep by `spill`, and only leaves it by `dredge`.
  claim every method except [grow] { grows_nothing(old self, self) }
  claim every method except [spill] { @budget.deep <= old @budget.deep }
  claim every method except [dredge] { @budget.deep >= old @budget.deep }
  claim every method except [set_waterline] { @waterline == old @waterline }
  claim every method except [pass_century] { @century == old @century }
  // History is never rewritten. A bed can only be changed once those above it have gone.
  claim every method {
    @columns.size == old @columns.size
      and every cell in 0..@columns.size { keeps_buried((old @columns)[cell], @columns[cell]) }
  }

// No mineral was taken from the sea, and no cell has more reef than it had.
pub spec fn grows_nothing(before: Seabed, after: Seabed) -> Bool {
  after.budget.taken == before.budget.taken
    and after.columns.size == before.columns.size
    and every cell in 0..after.columns.size {
      after.columns[cell].holds(:reef) <= before.columns[cell].holds(:reef)
    }
}

// All that any force but coral may do: it grows nothing, and leaves the sea and the date alone.
pub spec fn only_reshapes(before: Seabed, after: Seabed) -> Bool {
  grows_nothing(before, after)
    and after.waterline == before.waterline
    and after.century == before.century
}

// The coral rule, for a stretch of time with the sea at this waterline. A cell gains reef only if
// it began under water, in the light and unsmothered, and gains no more than that water's depth.
pub spec fn grows_fairly(before: Seabed, after: Seabed, waterline: Int) -> Bool {
  after.columns.size == before.columns.size and every cell in 0..after.columns.size {
    column = before.columns[cell]
    gain = after.columns[cell].holds(:reef) - column.holds(:reef)
    gain <= 0
      or (gain <= waterline - column.height() <= light_reach and column.sand < smothering_sand)
  }
}

// The cells that aren't listed are just as they were.
pub spec fn changes_only(before: Seabed, after: Seabed, cells: [Int]) -> Bool {
  after.columns.size == before.columns.size and every cell in 0..after.columns.size {
    cells.has(cell) or after.columns[cell] == before.columns[cell]
  }
}

// All that's wanted of a loose sediment, or else all that there is.
pub spec fn available(column: Column, sediment: Sediment, wanted: Int) -> Int {
  match sediment {
    :rubble => min(wanted, column.rubble)
    :sand => min(wanted, column.sand)
  }
}

// One loose sediment has changed by this much, and the other hasn't.
spec fn gains_loose(before: Column, after: Column, sediment: Sediment, gain: Int) -> Bool {
  after.rubble == before.rubble + (if sediment == :rubble { gain } else { 0 })
    and after.sand == before.sand + (if sediment == :sand { gain } else { 0 })
}

pub spec fn keeps_rock(before: Column, after: Column) -> Bool {
  after.floor == before.floor and after.beds() == before.beds()
}

// The column holds as much reef, rubble and sand as it did, whether loose or buried.
spec fn keeps_mineral(before: Column, after: Column) -> Bool {
  after.holds(:reef) == before.holds(:reef)
    and after.holds(:rubble) == before.holds(:rubble)
    and after.holds(:sand) == before.holds(:sand)
}

// A bare volcano with these heights.
pub fn Seabed.new(floors: [Int]) -> Seabed {
  claim result.budget == Budget {} and result.century == 0 and result.waterline == 0
  claim result.columns.size == floors.size

  Seabed { columns: floors.map(floor => Column(floor)) }
}

// The depth of the water over a cell, which is negative on land.
pub fn Seabed.depth(self, cell: Size) -> Int { @waterline - @columns[cell].top() }

pub fn Seabed.is_habitable(self, cell: Size) -> Bool {
  0 < @depth(cell) <= light_reach and @columns[cell].sand < smothering_sand
}

// Turns dissolved mineral into reef, and returns how much grew.
pub fn Seabed.grow(edit self, cell: Size, wanted: Size) -> Size {
  spec before = (old @columns)[cell]
  spec water = old @waterline - before.height()
  spec can_grow = 0 < water <= light_reach and before.sand < smothering_sand
  claim result == (if can_grow { min(wanted, water) } else { 0 })
  claim @columns[cell].holds(:reef) == before.holds(:reef) + result
  claim @budget.taken == old @budget.taken + result
  claim @columns[cell].height() == before.height() + result
  claim @columns[cell].rubble == before.rubble and @columns[cell].sand == before.sand
  claim changes_only(old self, self, [cell])

  // However much is asked of it, coral never builds up into the air.
  claim result == 0 or @columns[cell].height() <= @waterline

  if not @is_habitable(cell) { return 0 }
  amount = min(wanted, @depth(cell))
  @columns[cell].lay(:reef, amount, @century)
  @budget.taken += amount
  @budget.reef += amount
  amount
}

pub fn Seabed.set_waterline(edit self, height: Int) {
  claim @waterline == height and @columns == old @columns

  @waterline = height
}

pub fn Seabed.pass_century(edit self) {
  claim @century == old @century + 1 and @columns == old @columns

  @century += 1
}

// Breaks up the top of a cell's highest bed. Reef turns to rubble, rubble and sand that had set
// come loose again, and basalt is too hard to break.
pub fn Seabed.shatter(edit self, cell: Size, wanted: Size) {
  spec before = (old @columns)[cell]
  spec rock = before.beds().last()?.material else :basalt
  spec broken = if rock == :basalt {
    0
  } else {
    min(wanted, before.beds().last()?.thickness else 0)
  }

  claim gains_loose(before, @columns[cell], if rock == :sand { :sand } else { :rubble }, broken)
  claim @columns[cell].holds(:reef)
    == before.holds(:reef) - (if rock == :reef { broken } else { 0 })
  claim @columns[cell].height() == before.height() and @columns[cell].floor == before.floor
  claim changes_only(old self, self, [cell])

  edit column = @columns[cell]
  material = column.bedrock()
  if material == :basalt { return }
  amount = column.chip(wanted)
  column.add_loose(if material == :sand { :sand } else { :rubble }, amount)
  if material == :reef {
    @budget.reef -= amount
    @budget.rubble += amount
  }
}

// Grinds loose rubble to sand.
pub fn Seabed.grind(edit self, cell: Size, wanted: Size) {
  spec before = (old @columns)[cell]
  spec ground = available(before, :rubble, wanted)
  claim @columns[cell].rubble == before.rubble - ground
  claim @columns[cell].sand == before.sand + ground
  claim keeps_rock(before, @columns[cell]) and changes_only(old self, self, [cell])

  amount = @columns[cell].take_loose(:rubble, wanted)
  @columns[cell].add_loose(:sand, amount)
  @budget.rubble -= amount
  @budget.sand += amount
}

pub fn Seabed.carry(edit self, sediment: Sediment, from: Size, to: Size, wanted: Size) {
  spec source = (old @columns)[from]
  spec target = (old @columns)[to]
  spec moved = if from == to { 0 } else { available(source, sediment, wanted) }
  claim gains_loose(source, @columns[from], sediment, -moved) and keeps_rock(source, @columns[from])
  claim gains_loose(target, @columns[to], sediment, moved) and keeps_rock(target, @columns[to])
  claim changes_only(old self, self, [from, to])

  amount = @columns[from].take_loose(sediment, wanted)
  @columns[to].add_loose(sediment, amount)
}

// Lets loose sediment slide off the map, into the deep.
pub fn Seabed.spill(edit self, sediment: Sediment, cell: Size, wanted: Size) {
  spec before = (old @columns)[cell]
  spec lost = available(before, sediment, wanted)
  claim gains_loose(before, @columns[cell], sediment, -lost) and keeps_rock(before, @columns[cell])
  claim @budget.deep == old @budget.deep + lost
  claim changes_only(old self, self, [cell])

  amount = @columns[cell].take_loose(sediment, wanted)
  if sediment == :sand { @budget.sand -= amount } else { @budget.rubble -= amount }
  @budget.deep += amount
}

// Brings mineral back from the deep as loose sand: all that's wanted, or else all that there is.
pub fn Seabed.dredge(edit self, cell: Size, wanted: Size) {
  spec before = (old @columns)[cell]
  spec raised = min(wanted, old @budget.deep)
  claim gains_loose(before, @columns[cell], :sand, raised) and keeps_rock(before, @columns[cell])
  claim @budget.deep == old @budget.deep - raised and @budget.sand == old @budget.sand + raised
  claim changes_only(old self, self, [cell])

  amount = min(wanted, @budget.deep)
  @columns[cell].add_loose(:sand, amount)
  @budget.deep -= amount
  @budget.sand += amount
}

// Sets loose sediment into rock. It still counts as rubble or sand, but no longer smothers coral.
pub fn Seabed.cement(edit self, sediment: Sediment, cell: Size, wanted: Size) {
  spec before = (old @columns)[cell]
  claim gains_loose(before, @columns[cell], sediment, -available(before, sediment, wanted))
  claim @columns[cell].height() == before.height() and @columns[cell].floor == before.floor
  claim keeps_mineral(before, @columns[cell]) and changes_only(old self, self, [cell])

  amount = @columns[cell].take_loose(sediment, wanted)
  @columns[cell].lay(if sediment == :sand { :sand } else { :rubble }, amount, @century)
}

// Lava seals in whatever it flows over.
pub fn Seabed.pour_lava(edit self, cell: Size, amount: Size) {
  require cell < @columns.size

  spec before = (old @columns)[cell]
  claim @columns[cell].height() == before.height() + amount
  claim if amount > 0 { @columns[cell].rubble == 0 and @columns[cell].sand == 0 }
  claim keeps_mineral(before, @columns[cell]) and changes_only(old self, self, [cell])

  if amount == 0 { return }
  @cement(:rubble, cell, @columns[cell].rubble)
  @cement(:sand, cell, @columns[cell].sand)
  edit column = @columns[cell]
  if column.rock.is_empty() {
    column.move_floor(amount)
  } else {
    column.lay(:basalt, amount, @century)
  }
}

// Takes away basalt, if that's the cell's highest rock. It holds none of the sea's mineral.
pub fn Seabed.quarry(edit self, cell: Size, wanted: Size) {
  spec before = (old @columns)[cell]
  spec cut = match before.beds().last() {
    some(bed) => if bed.material == :basalt { min(wanted, bed.thickness) } else { 0 }
    none => wanted
  }

  claim @columns[cell].height() == before.height() - cut
  claim @columns[cell].rubble == before.rubble and @columns[cell].sand == before.sand
  claim keeps_mineral(before, @columns[cell]) and changes_only(old self, self, [cell])

  edit column = @columns[cell]
  if column.rock.is_empty() {
    column.move_floor(-wanted)
  } else if column.bedrock() == :basalt {
    _ = column.chip(wanted)
  }
}
