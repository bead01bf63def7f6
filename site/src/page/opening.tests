// Opens the first island late. Those that replace it start afresh.
pub data Late { first: Start = Start {}, later: List<Start> = [] }

pub Late is Opening {
  fn start(self, island: u16) -> Start {
    if island == 1 { @first } else { Start {} }
  }

  fn skips(self, island: u16) -> List<Start> {
    if island == 1 { @later } else { [] }
  }
}
