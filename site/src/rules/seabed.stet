// The whole seabed, and the account of its mineral. Other modules can only change a Seabed through
// these methods, so the rules here hold whatever the waves, the storms or the viewer ask for.
import ./column { Column, Material, Sediment }

// Coral gets too little light below this depth, in millimeters.
pub const light_reach = 60_000

// This many millimeters of loose sand smother a cell.
pub const smothering_sand = 500

// `taken` is all the mineral that coral has ever taken from the sea, and the rest say where it is
// now. The unit is a layer one millimeter thick over one cell.
pub data Budget { taken: Int = 0, reef: Int = 0, rubble: Int = 0, sand: Int = 0, deep: Size = 0 }

// `waterline` is the height on the island at which the sea stands.
pub type Seabed {
  pub readonly columns: List<Column>,
  pub readonly budget: Budget = Budget {},
  pub readonly waterline: Int = 0,
  pub readonly century: Size = 0,
}
  // Mineral taken from the sea equals reef, rubble and sand, including what slid into the deep.
  claim @budget.taken == @budget.reef + @budget.rubble + @budget.sand + @budget.deep
  // The budget tells the truth about what's in the ground.
  claim @budget.reef == @columns.sum(column => column.holds(:reef))
  claim @budget.rubble == @columns.sum(column => column.holds(:rubble))
  claim @budget.sand == @columns.sum(column => column.holds(:sand))
  // These cover any method that's added later, so reef can't appear by a way that skips the rules
  // of `grow`, and the deep can't be used to balance the budget.
  claim every method except [grow] { grows_nothing(old self, self) }
  claim every method except [spill] { @budget.deep == old @budget.deep }
  claim every method except [set_waterline] { @waterline == old @waterline }
  claim every method except [pass_century] { @century == old @century }

// No mineral was taken from the sea, and no cell has more reef than it had.
pub spec fn grows_nothing(before: Seabed, after: Seabed) -> Bool {
  after.budget.taken == before.budget.taken
    and after.columns.size == before.columns.size
    and every cell in 0..after.columns.size {
      after.columns[cell].holds(:reef) <= before.columns[cell].holds(:reef)
    }
}

// A bare volcano with these heights.
pub fn Seabed.new(floors: [Int]) -> Seabed {
  claim result.budget == Budget {}

  Seabed { columns: floors.map(floor => Column(floor)) }
}

// The depth of the water over a cell, which is negative on land.
pub fn Seabed.depth(self, cell: Size) -> Int { @waterline - @columns[cell].top() }

pub fn Seabed.is_habitable(self, cell: Size) -> Bool {
  0 < @depth(cell) <= light_reach and @columns[cell].sand < smothering_sand
}

// Turns dissolved mineral into reef, and returns how much grew.
pub fn Seabed.grow(edit self, cell: Size, wanted: Size) -> Size {
  spec before = (old @columns)[cell]
  spec water = old @waterline - before.top()
  spec can_grow = 0 < water <= light_reach and before.sand < smothering_sand
  claim result == (if can_grow { min(wanted, water) } else { 0 })
  claim @columns[cell].holds(:reef) == before.holds(:reef) + result
  claim @budget.taken == old @budget.taken + result
  claim every other in 0..@columns.size {
    other == cell or @columns[other] == (old @columns)[other]
  }

  // However much is asked of it, coral never builds up into the air.
  claim result == 0 or @columns[cell].top() <= @waterline

  if not @is_habitable(cell) { return 0 }
  amount = min(wanted, @depth(cell))
  @columns[cell].lay(:reef, amount, @century)
  @budget.taken += amount
  @budget.reef += amount
  amount
}

pub fn Seabed.set_waterline(edit self, height: Int) { @waterline = height }

pub fn Seabed.pass_century(edit self) { @century += 1 }

// Breaks up the top of a cell's highest bed. Reef turns to rubble, rubble and sand that had set
// come loose again, and basalt is too hard to break.
pub fn Seabed.shatter(edit self, cell: Size, wanted: Size) {
  claim @columns[cell].top() == old @columns[cell].top()

  edit column = @columns[cell]
  material = column.bedrock()
  if material == :basalt { return }
  amount = column.chip(wanted)
  column.add_loose(if material == :sand { :sand } else { :rubble }, amount)
  if material == :reef {
    @budget.reef -= amount
    @budget.rubble += amount
  }
}

// Grinds loose rubble to sand.
pub fn Seabed.grind(edit self, cell: Size, wanted: Size) {
  amount = @columns[cell].take_loose(:rubble, wanted)
  @columns[cell].add_loose(:sand, amount)
  @budget.rubble -= amount
  @budget.sand += amount
}

pub fn Seabed.carry(edit self, sediment: Sediment, from: Size, to: Size, wanted: Size) {
  amount = @columns[from].take_loose(sediment, wanted)
  @columns[to].add_loose(sediment, amount)
}

// Lets loose sediment slide off the map, into the deep.
pub fn Seabed.spill(edit self, sediment: Sediment, cell: Size, wanted: Size) {
  amount = @columns[cell].take_loose(sediment, wanted)
  if sediment == :sand { @budget.sand -= amount } else { @budget.rubble -= amount }
  @budget.deep += amount
}

// Sets loose sediment into rock. It still counts as rubble or sand, but no longer smothers coral.
pub fn Seabed.cement(edit self, sediment: Sediment, cell: Size, wanted: Size) {
  amount = @columns[cell].take_loose(sediment, wanted)
  @columns[cell].lay(if sediment == :sand { :sand } else { :rubble }, amount, @century)
}

// Lava seals in whatever it flows over.
pub fn Seabed.pour_lava(edit self, cell: Size, amount: Size) {
  if amount == 0 { return }
  @cement(:rubble, cell, @columns[cell].rubble)
  @cement(:sand, cell, @columns[cell].sand)
  edit column = @columns[cell]
  if column.beds.is_empty() {
    column.move_floor(amount)
  } else {
    column.lay(:basalt, amount, @century)
  }
}

// Takes away basalt, if that's the cell's highest rock. It holds none of the sea's mineral.
pub fn Seabed.quarry(edit self, cell: Size, wanted: Size) {
  edit column = @columns[cell]
  if column.beds.is_empty() {
    column.move_floor(-wanted)
  } else if column.bedrock() == :basalt {
    _ = column.chip(wanted)
  }
}
