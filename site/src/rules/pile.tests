type Change = push(Bed) | pop | resize(thickness: u16, ended: u16)

test "a pile is a list of beds, and no change to it reaches an earlier copy" (
  changes: List<Change>,
) {
  var pile = Pile(), model = List<Bed>(), copies = List<(Pile, List<Bed>)>()
  for change in changes {
    copies.push((pile, model))
    match change {
      :push(bed) => {
        pile.push(bed)
        model.push(bed)
      }
      :pop => if model.pop() is not none { pile.pop() }
      :resize(thickness, ended) => if model.pop() is some(last) {
        pile.resize_last(thickness, ended)
        model.push(Bed { ..last, thickness, ended })
      }
    }

    expect pile.list() == model and pile.last() == model.last()
    expect pile.is_empty() == model.is_empty()
  }

  for (earlier, beds) in copies { expect earlier.list() == beds }
}
