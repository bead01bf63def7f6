// The beds of rock in one column. An island comes to have millions of them, and the timeline keeps
// a copy of it at every stop. So a bed is frozen once another lies on it, and copies share it.

pub type Material = basalt | reef | rubble | sand

// `began` and `ended` are the centuries in which the bed's bottom and its top were laid.
pub data Bed { material: Material, thickness: Size, began: Size, ended: Size }

// A bed and all that's below it. Holding a Bed here would take half as much memory again.
type Layer { material: Material, thickness: Size, began: Size, ended: Size, below: Frozen<Layer>? }

inline fn Layer.bed(self) -> Bed {
  Bed { material: @material, thickness: @thickness, began: @began, ended: @ended }
}

spec fn Layer.beds(self) -> [Bed] {
  match @below {
    some(lower) => lower.beds() + [@bed()]
    none => [@bed()]
  }
}

pub type Pile { highest: Layer? = none }

pub fn Pile.new() -> Pile { Pile {} }

// From the bottom up.
pub spec fn Pile.beds(self) -> [Bed] {
  match @highest {
    some(layer) => layer.beds()
    none => []
  }
}

pub fn Pile.list(self) -> List<Bed> {
  claim result == @beds()

  var beds = List<Bed>()
  var next = @highest.map(layer => Frozen.of(layer))
  while next is some(layer) {
    invariant (next?.beds() else []) + beds.reversed() == @beds()

    beds.push(layer.bed())
    next = layer.below
  }

  beds.reverse()
  beds
}

pub fn Pile.is_empty(self) -> Bool { @highest is none }

pub inline fn Pile.last(self) -> Bed? { (try @highest).bed() }

pub fn Pile.push(edit self, bed: Bed) {
  claim @beds() == old @beds() + [bed]

  below = @highest.take().map(layer => Frozen.of(layer))
  @highest = Layer {
    material: bed.material,
    thickness: bed.thickness,
    began: bed.began,
    ended: bed.ended,
    below,
  }
}

pub fn Pile.pop(edit self) {
  layer = @highest.take() else panic("there's no bed to take")
  @highest = layer.below.map(lower => lower.into_owned())
}

// Changes the highest bed.
pub fn Pile.resize_last(edit self, thickness: Size, ended: Size) {
  some(layer) = edit @highest else panic("there's no bed to change")
  (layer.thickness, layer.ended) = (thickness, ended)
}
