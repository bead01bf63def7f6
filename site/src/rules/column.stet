// The ground under one cell of the map: the volcano's floor, the beds of rock that have been laid
// on it, and the loose rubble and sand on top. Heights and amounts are in whole millimeters, and
// heights are measured on the island, so they stay the same as it sinks.
import ./pile { Bed, Material, Pile }

pub type Sediment = rubble | sand

// A bed is closed after this many centuries, so that a slice can tell the ages apart.
const longest_bed = 120

pub type Column {
  pub readonly floor: Int,
  pub readonly rock: Pile = Pile(),
  pub readonly rock_top: Int,
  pub readonly rubble: Size = 0,
  pub readonly sand: Size = 0,
}
  claim @rock_top == @floor + @beds().sum(bed => bed.thickness)
  // Every bed has some rock in it, and none is younger than the one above it.
  claim every bed in @beds() { bed.thickness > 0 and bed.began <= bed.ended }
  claim every index in 1..@beds().size { @beds()[index - 1].ended <= @beds()[index].began }

// From the bottom up.
pub spec fn Column.beds(self) -> [Bed] { @rock.beds() }

// No rock was laid after this century.
pub spec fn Column.is_laid_by(self, century: Int) -> Bool {
  every bed in @beds() { bed.ended <= century }
}

// Every bed that lay under another is still there, just as it was.
pub spec fn keeps_buried(before: Column, after: Column) -> Bool {
  every index in 0..before.beds().size - 1 {
    index < after.beds().size and after.beds()[index] == before.beds()[index]
  }
}

pub fn Column.new(floor: Int) -> Column { Column { floor, rock_top: floor } }

// What `top` returns, for claims, in which it can't overflow.
pub spec fn Column.height(self) -> Int {
  @floor + @beds().sum(bed => bed.thickness) + @rubble + @sand
}

pub fn Column.top(self) -> Int {
  claim result == @height()

  @rock_top + @rubble + @sand
}

pub fn Column.loose(self, sediment: Sediment) -> Size {
  if sediment == :sand { @sand } else { @rubble }
}

// The kind of rock that lies under the loose rubble and sand.
pub fn Column.bedrock(self) -> Material { @rock.last()?.material else :basalt }

// How much of a material the column holds, whether it's loose or buried.
pub spec fn Column.holds(self, material: Material) -> Int {
  @beds().sum(bed => if bed.material == material { bed.thickness } else { 0 })
    + (if material == :rubble { @rubble } else { 0 })
    + (if material == :sand { @sand } else { 0 })
}

pub fn Column.add_loose(edit self, sediment: Sediment, amount: Size) {
  if sediment == :sand { @sand += amount } else { @rubble += amount }
}

// Returns how much was taken, which is less than `wanted` if the sediment runs out.
pub fn Column.take_loose(edit self, sediment: Sediment, wanted: Size) -> Size {
  amount = min(wanted, @loose(sediment))
  if sediment == :sand { @sand -= amount } else { @rubble -= amount }
  amount
}

// Adds rock on top of the beds, underneath whatever is loose.
pub fn Column.lay(edit self, material: Material, amount: Size, century: Size) {
  proved require @is_laid_by(century)
  claim @is_laid_by(century)
    and keeps_buried(old self, self)
    and @beds().size >= (old self).beds().size
  claim if amount > 0 {
    @beds().last() is some(bed) and bed.material == material and bed.ended == century
  }

  claim every kind: Material {
    @holds(kind) == (old self).holds(kind) + (if kind == material { amount } else { 0 })
  }

  claim @height() == (old self).height() + amount
  claim @floor == old @floor and @rubble == old @rubble and @sand == old @sand

  if amount == 0 { return }
  @rock_top += amount
  if @rock.last() is some(last)
      and last.material == material
      and century - last.began < longest_bed {
    @rock.resize_last(last.thickness + amount, century)
  } else {
    @rock.push(Bed { material, thickness: amount, began: century, ended: century })
  }
}

// Takes rock off the highest bed alone, and returns how much.
pub fn Column.chip(edit self, wanted: Size) -> Size {
  claim keeps_buried(old self, self)
  claim every century: Int {
    if (old self).is_laid_by(century) { @is_laid_by(century) }
  }

  claim every kind: Material {
    @holds(kind) == (old self).holds(kind) - (if kind == old @bedrock() { result } else { 0 })
  }

  claim result == min(wanted, (old self).beds().last()?.thickness else 0)
  claim @height() == (old self).height() - result
  claim @floor == old @floor and @rubble == old @rubble and @sand == old @sand

  last = @rock.last() else return 0
  amount = min(wanted, last.thickness)
  @rock_top -= amount
  if amount == last.thickness {
    @rock.pop()
  } else {
    @rock.resize_last(last.thickness - amount, last.ended)
  }

  amount
}

// Raises or lowers the volcano itself, which can only be reached where no bed covers it.
pub fn Column.move_floor(edit self, rise: Int) {
  require @rock.is_empty()

  @floor += rise
  @rock_top += rise
}
