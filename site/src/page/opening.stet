// The moment at which an island is first shown, which for a viewer is always year 0. It's a port so
// that tests can skip ahead, since the last century is many minutes away, and some captions can
// hardly be reached at all.
import ../census { Census }
import ../rules/climate { Century }

// `census` stands until the island is first counted, which needs a GPU.
pub data Start { century: Century = 0, census: Census = Census {} }

pub port Opening {
  start(island: u16) pure -> Start

  // The later moments that it skips straight on to, each of which leaves a stop.
  skips(island: u16) pure -> List<Start>
}

pub data Afresh {}

pub Afresh is Opening {
  fn start(self, _island: u16) -> Start { Start {} }
  fn skips(self, _island: u16) -> List<Start> { [] }
}
