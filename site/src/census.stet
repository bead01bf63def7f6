// Takes stock of the island, so that the page can say what it has become.
import ./census/chapters { Areas, Chapter, has_dry_basalt, is_volcano }
import ./census/passes { count_passes }
import ./census/patches { patches_of }
import ./grid { Field }
import ./rules/seabed { Seabed }

// In cells.
const smallest_islet = 5

pub data Census { chapter: Chapter = :volcano, islets: Size = 0, passes: Size = 0 }

// `energy` is that of the waves, and `scour` that of the ebb.
pub fn Census.new(bed: Seabed, energy: Field, scour: Field) -> Census {
  // The caption never calls a reef sunken or drowned while it counts a pass.
  claim if result.chapter is :sunken_reef | :sunken_bank | :drowned { result.passes == 0 }

  // Nor does it say that the volcano stands when no basalt is above the sea.
  claim if result.chapter is :volcano | :fringing | :barrier | :almost_atoll | :sunken_reef {
    has_dry_basalt(bed)
  }

  lands = patches_of(smallest_islet, cell => bed.depth(cell) < 0)
  chapter = Areas(bed, energy).chapter()
  Census {
    chapter,
    islets: lands.count(land => not land.any(cell => is_volcano(bed, cell))),
    passes: if chapter.has_sunk() { 0 } else { count_passes(bed, energy, scour) },
  }
}
