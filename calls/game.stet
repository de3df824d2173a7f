// Playing a game: its lamps, presses, hints and the wand.

part of lamps

// A puzzle that's being played. It keeps its hints up to date, so they need no elimination.
pub type Game { pub readonly board: Board, lit: List<u64>, hints: Hints, way_home: WayHome }
  // However the game began, and whatever has been pressed, its hints turn its lamps off.
  claim @board.solver.solves(@hints.presses, @lit)
    and @lit.size == bits.words_for(@board.lamp_count)
  claim @way_home.fits(@board.solver)

pub fn Game.is_solved(self) -> Bool {
  claim never panics
  claim terminates
  claim result == @are_lamps_off()

  proof @board.solver.is_empty_when_off(@hints.presses, @lit)
  @hints.first is none
}

pub fn Game.is_lit(self, lamp: Int) -> Bool {
  require 0 <= lamp < @board.lamp_count
  claim never panics
  claim terminates
  claim result == bits.holds(@lit, lamp)

  bits.has(@lit, lamp)
}

// Returns the position, in ascending order.
pub fn Game.lit_lamps(self) -> List<Int> {
  claim never panics
  claim terminates
  claim every lamp: Int { result.has(lamp) == bits.holds(@lit, lamp) }
  claim bits.is_ascending(result) and result.is_empty() == @are_lamps_off()

  bits.numbers_in(@lit)
}

// Presses any switch, whether or not it was the hint. A second press undoes the first.
pub fn Game.press(edit self, switch: Int) fails UnknownSwitch {
  claim never panics
  claim terminates
  claim succeeds == (0 <= switch < @board.switch_count())
  claim if fails refusal { refusal.switch == switch and identical(self, old self) }
  claim identical(@board, old @board)
  claim if succeeds {
    every lamp: Int {
      bits.holds(@lit, lamp) == (bits.holds(old @lit, lamp) != @board.flips(switch, lamp))
    }
  }

  // The switch is added to the way that the game remembers, or struck off it.
  claim every way: [Int] {
    if succeeds and (old self).remembers(way) {
      @remembers(way + [switch]) and every at in 0..way.size {
        if way[at] == switch { @remembers(way.without(at)) }
      }
    }
  }

  // Each hint is a press nearer the end.
  claim if (old self).hint() == switch { @hints_left() == (old self).hints_left() - 1 }

  if not (0 <= switch < @board.switch_count()) { fail UnknownSwitch { switch } }

  @board.wiring.switches[switch].flip_in(edit @lit)
  @way_home.follow_press(@board.solver, switch)
  @board.solver.follow_press(edit @hints, switch)
  proof if old @hints.first is some(rank) and @board.solver.essential[rank] == switch {
    bits.count_without(old @hints.presses, @hints.presses, rank)
  }
}

// Returns the switch to press next, or none if the lamps are all off.
pub fn Game.hint(self) -> Int? {
  claim never panics
  claim terminates
  claim (result is none) == @are_lamps_off()
  claim if result is some(switch) { 0 <= switch < @board.switch_count() }

  // It's the first press of the textbook's answer, so it depends only on the lamps.
  claim every plain: [Int] {
    if wires.is_plain_solution(@board.wiring.switches, plain, @lit) { result == plain.first() }
  }

  proof @board.solver.starts_as_plain(@hints, @lit)
  proof @board.solver.is_empty_when_off(@hints.presses, @lit)
  @board.solver.essential[try @hints.first]
}

// Returns how many hints the player would have to follow to finish.
pub fn Game.hints_left(self) -> Size {
  claim never panics
  claim terminates
  claim (result == 0) == @are_lamps_off()

  proof bits.count_of_empty(@hints.presses)
  proof @board.solver.is_empty_when_off(@hints.presses, @lit)
  bits.count(@hints.presses)
}

// The wand, which lights one lamp or puts it out without a press. It's refused if no presses could
// then turn the lamps off, and `Impossible` is about the position that it would have left.
//
// If it brings back a position that the game has had since the last press, the way home is no
// longer than it was then.
pub fn Game.set_lamp(edit self, lamp: Int, lit: Bool) fails UnknownLamp | Impossible {
  spec is_on_board = 0 <= lamp < (old @board).lamp_count
  spec is_already_so = bits.holds(old @lit, lamp) == lit

  claim never panics
  claim terminates
  claim succeeds == (is_on_board and (is_already_so or @board.can_turn_off([lamp])))
  claim (fails UnknownLamp { .. }) == not is_on_board
  claim if fails UnknownLamp { lamp: unknown } { unknown == lamp }
  claim if fails Impossible { stuck_lamps } { @board.are_stuck(stuck_lamps, [lamp]) }
  claim if fails or is_already_so { identical(self, old self) }
  claim identical(@board, old @board) and @way_home.revision == old @way_home.revision
  claim if succeeds { bits.holds(@lit, lamp) == lit }
  claim every other: Int {
    other == lamp or bits.holds(@lit, other) == bits.holds(old @lit, other)
  }

  claim @knows_as_much_as(old self)
  claim (old @way_home.visits).has(@lit) or @way_home.marks == old @way_home.marks

  // So setting the lamp straight back restores the way.
  claim if @lit != old @lit and @board.solver.has_redundant() {
    @way_home.has_just_left(old @lit, old @way_home.marks)
  }

  claim every marks: List<u64> {
    if @lit != old @lit and (old @way_home).has_just_left(@lit, marks) { @way_home.marks == marks }
  }

  if not (0 <= lamp < @board.lamp_count) { fail UnknownLamp { lamp } }
  if @is_lit(lamp) == lit { return }

  // Hints add up as positions do, so the change can be solved just if this lamp alone can.
  change = @board.start([lamp]).hints.presses
  @way_home.leave(@board.solver, @lit)
  @flip_lamp(lamp, change)
  @way_home.arrive(@board.solver, @lit, @hints)
}

// Takes the hints for that lamp alone.
fn Game.flip_lamp(edit self, lamp: Size, change: [u64]) {
  proved require lamp < @board.lamp_count and are_presses(change, @board.solver.essential.size)
  proved require every each: Int {
    ranks_flip(@board.solver.wiring(), @board.solver.essential, change, each) == (each == lamp)
  }

  claim never panics
  claim identical(self, Game { ..old self, lit: @lit, hints: @hints })
  claim every each: Int {
    bits.holds(@lit, each) == (bits.holds(old @lit, each) != (each == lamp))
  }

  bits.flip(edit @lit, lamp)
  @hints.toggle_all(change)
  proof ranks_add_up(
    @board.solver.wiring(),
    @board.solver.essential,
    @hints.presses,
    old @hints.presses,
    change,
  )
}
