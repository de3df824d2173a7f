type Rank = Int where 0 <= it < 200
type Change = toggle(Rank) | toggle_first | toggle_both(Rank, Rank)

test "the first press is always the lowest" (changes: List<Change>) {
  var hints = Hints.of(bits.zeros(200))
  for change in changes {
    match change {
      :toggle(rank) => hints.toggle(rank)
      :toggle_first => hints.toggle(hints.first else continue)
      :toggle_both(one, other) => {
        hints.toggle_all(bits.row_of([one, other], 200) else panic("they're in range"))
      }
    }

    expect hints.first.map(rank => Int(rank)) == bits.numbers_in(hints.presses).first()
  }
}
