// The equations of an elimination as a plain table of Bools, and what has to be true of them. This
// is all for proofs, and is never compiled. echelon.stet says how to read the rows.
//
// The code is proved to hold just these bits, however it packs them, and everything else is proved
// here, with no thought of strips or vectors.

import ./parity { bit_of, odd }
import ./wires { Wires }

pub spec data Model {
  lamp_count: Int,
  wiring: List<Wires>,

  // A row is this many words of 64 lamps, which may be more than the board has.
  words: Int,

  // The row of each switch.
  cells: List<List<Bool>>,

  // The reduced equations that add up to each switch's lamps. That's its row until it gets a pivot,
  // and the code then writes over it.
  factors: List<List<Bool>>,

  // The switches that add up to what's left of each unsolved one's row.
  parts: List<List<Bool>>,

  // The switch whose pivot each lamp is, and the pivot of each switch, or -1.
  switches: List<Int>,
  pivots: List<Int>,
}

pub spec fn Model.width(self) -> Int { @words * 64 }

pub spec fn Model.flips(self, switch: Int, lamp: Int) -> Bool { wires.flips(@wiring, switch, lamp) }

pub spec fn Model.cell(self, switch: Int, lamp: Int) -> Bool {
  opaque

  claim if result { 0 <= switch < @wiring.size and 0 <= lamp < @width() }

  0 <= switch < min(@wiring.size, @cells.size) and lamp < @width() and bit_of(@cells[switch], lamp)
}

pub spec fn Model.factor(self, switch: Int, lamp: Int) -> Bool {
  opaque

  claim if result { 0 <= switch < @wiring.size and 0 <= lamp < @width() }

  0 <= switch < min(@wiring.size, @factors.size)
    and lamp < @width()
    and bit_of(@factors[switch], lamp)
}

pub spec fn Model.has_part(self, switch: Int, part: Int) -> Bool {
  opaque

  0 <= switch < @parts.size and bit_of(@parts[switch], part)
}

pub spec fn Model.switch_of(self, lamp: Int) -> Int {
  opaque

  claim result == -1 or (0 <= result < @wiring.size and 0 <= lamp < @width())

  if lamp < @width() and @switches.get(lamp) is some(switch) and 0 <= switch < @wiring.size {
    switch
  } else {
    -1
  }
}

pub spec fn Model.pivot_of(self, switch: Int) -> Int {
  opaque

  claim result == -1 or (0 <= result < @width() and 0 <= switch < @wiring.size)

  if switch < @wiring.size and @pivots.get(switch) is some(lamp) and 0 <= lamp < @width() {
    lamp
  } else {
    -1
  }
}

pub spec fn Model.is_pivot(self, lamp: Int) -> Bool { @switch_of(lamp) >= 0 }

pub spec fn Model.is_solved(self, switch: Int) -> Bool { @pivot_of(switch) >= 0 }

pub spec fn Model.is_ahead(self, word: Int, lamp: Int) -> Bool {
  lamp >= word * 64 + 64 or (lamp >= word * 64 and not @is_pivot(lamp))
}

// The two parts of the row of a word's pivot. Both are blank for a bit that isn't a pivot.
pub spec fn Model.ahead(self, word: Int, bit: Int, lamp: Int) -> Bool {
  @is_ahead(word, lamp) and @cell(@switch_of(word * 64 + bit), lamp)
}

pub spec fn Model.behind(self, word: Int, bit: Int, lamp: Int) -> Bool {
  not @is_ahead(word, lamp) and @cell(@switch_of(word * 64 + bit), lamp)
}

// Whether a column's reduced equation has a lamp. One that isn't a pivot stands for just itself.
pub spec fn Model.reduced(self, column: Int, lamp: Int) -> Bool {
  column == lamp or (@is_ahead(column / 64, lamp) and @cell(@switch_of(column), lamp))
}

// Whether a pivot's row was made with that of another pivot of its word, or with its own.
pub spec fn Model.takes(self, word: Int, bit: Int, other: Int) -> Bool {
  @is_pivot(word * 64 + bit)
    and @is_pivot(word * 64 + other)
    and @cell(@switch_of(word * 64 + bit), word * 64 + other) != (bit == other)
}

// What's true after each step of the elimination, once it has dealt with the lamps before a word.
pub spec fn Model.is_sound_before(self, word: Int) -> Bool {
  0 <= word <= @words
    and @pairs_pivots()
    and @is_clear_before(word)
    and @has_no_stray_bits()
    and @factors_give_wiring()
    and @keeps_order()
    and every each in 0..@words { @records_mixing(each) and @can_unmix(each) }
}

pub spec fn Model.is_finished(self) -> Bool { @is_sound_before(@words) }

pub spec fn Model.pairs_pivots(self) -> Bool {
  (every lamp in 0..@width() {
    if @is_pivot(lamp) { @pivot_of(@switch_of(lamp)) == lamp }
  })
    and every switch in 0..@wiring.size {
      if @is_solved(switch) { @switch_of(@pivot_of(switch)) == switch }
    }
}

// No later lamp is a pivot yet, and no switch is left with an earlier one that isn't.
pub spec fn Model.is_clear_before(self, word: Int) -> Bool {
  (every lamp in word * 64..@width() { not @is_pivot(lamp) }) and every switch in 0..@wiring.size {
    every lamp in 0..word * 64 {
      if @factor(switch, lamp) { @is_pivot(lamp) }
    }
  }
}

pub spec fn Model.has_no_stray_bits(self) -> Bool {
  every switch in 0..@wiring.size {
    every lamp in 0..@width() { @is_in_place(switch, lamp) }
  }
}

pub spec fn Model.is_in_place(self, switch: Int, lamp: Int) -> Bool {
  word = @pivot_of(switch) / 64
  (lamp < @lamp_count or @is_pivot(lamp) or not @cell(switch, lamp))
    and if @is_solved(switch) {
      (not @factor(switch, lamp) or (@is_pivot(lamp) and lamp < word * 64 + 64))
        and (not @cell(switch, lamp) or @is_pivot(lamp) or lamp >= word * 64)
    } else {
      @factor(switch, lamp) == @cell(switch, lamp)
    }
}

pub spec fn Model.factors_give_wiring(self) -> Bool {
  opaque

  every switch in 0..@wiring.size {
    every lamp in 0..@width() {
      @flips(switch, lamp)
        == odd(@width(), column => @factor(switch, column) and @reduced(column, lamp))
    }
  }
}

// What's left of an unsolved switch is a sum of itself and earlier, solved ones. So if nothing is
// left in the end, earlier switches can do what it does.
pub spec fn Model.keeps_order(self) -> Bool {
  opaque

  (every switch in 0..@wiring.size {
    every lamp in 0..@width() {
      @is_solved(switch) or @is_left(switch, lamp) == @parts_flip(switch, lamp)
    }
  })
    and every switch in 0..@wiring.size {
      every part in 0..@wiring.size { @is_solved(switch) or @is_in_order(switch, part) }
    }
}

pub spec fn Model.is_left(self, switch: Int, lamp: Int) -> Bool {
  @factor(switch, lamp) and not @is_pivot(lamp)
}

pub spec fn Model.parts_flip(self, switch: Int, lamp: Int) -> Bool {
  odd(@wiring.size, part => @has_part(switch, part) and @flips(part, lamp))
}

pub spec fn Model.is_in_order(self, switch: Int, part: Int) -> Bool {
  if @has_part(switch, part) {
    part == switch or (part < switch and @is_solved(part))
  } else {
    part != switch
  }
}

// The switches that a pivot takes add up to its reduced equation and the earlier ones that it
// marks.
pub spec fn Model.records_mixing(self, word: Int) -> Bool {
  every bit in 0..64 {
    every column in 0..@width() { @has_recorded(word, bit, column) }
  }
}

pub spec fn Model.has_recorded(self, word: Int, bit: Int, column: Int) -> Bool {
  opaque

  pivot = word * 64 + bit
  not @is_pivot(pivot)
    or odd(64, other => @takes(word, bit, other) and @factor(@switch_of(word * 64 + other), column))
      == (column == pivot or (column < word * 64 and @cell(@switch_of(pivot), column)))
}

// A switch's factors in its own word undo the mixing, so that lost nothing.
pub spec fn Model.can_unmix(self, word: Int) -> Bool {
  every bit in 0..64 {
    every other in 0..64 { @unmixes(word, bit, other) }
  }
}

pub spec fn Model.unmixes(self, word: Int, bit: Int, other: Int) -> Bool {
  opaque

  not @is_pivot(word * 64 + bit)
    or odd(
      64,
      each => @factor(@switch_of(word * 64 + bit), word * 64 + each) and @takes(word, each, other),
    ) == (bit == other)
}

// Before any step, each switch's row has its lamps.
pub spec fn Model.start(lamp_count: Int, wiring: [Wires], words: Int) -> Model {
  opaque

  claim result.lamp_count == lamp_count
    and identical(result.wiring, wiring)
    and result.words == words
  claim every switch in 0..wiring.size {
    every lamp in 0..words * 64 {
      result.cell(switch, lamp) == wires.flips(wiring, switch, lamp)
        and result.factor(switch, lamp) == wires.flips(wiring, switch, lamp)
    }
  }

  claim every switch in 0..wiring.size {
    every part in 0..wiring.size { result.has_part(switch, part) == (part == switch) }
  }

  claim every lamp in 0..words * 64 { not result.is_pivot(lamp) }
  claim every switch in 0..wiring.size { not result.is_solved(switch) }

  cells = table_of(wiring.size, words * 64, (switch, lamp) => wires.flips(wiring, switch, lamp))
  parts = table_of(wiring.size, wiring.size, (switch, part) => part == switch)
  Model { lamp_count, wiring, words, cells, factors: cells, parts, switches: [], pivots: [] }
}

pub spec fn table_of(rows: Int, columns: Int, cell: fn(Int, Int) -> Bool) -> List<List<Bool>> {
  opaque

  claim result.size == max(rows, 0)
  claim every row in 0..rows {
    every column in 0..columns { bit_of(result[row], column) == cell(row, column) }
  }

  range_list(0, rows).map(row => range_list(0, columns).map(column => cell(row, column)))
}

pub proof fn start_is_sound(lamp_count: Int, wiring: [Wires], words: Int) {
  require 0 <= words <= 1 << 56, wires.are_on_board(wiring, lamp_count)
  claim Model.start(lamp_count, wiring, words).is_sound_before(0)

  model = Model.start(lamp_count, wiring, words)
  prove every switch in 0..wiring.size {
    every lamp in 0..model.width() {
      model.flips(switch, lamp) == odd(
        model.width(),
        column => model.factor(switch, column) and model.reduced(column, lamp),
      )
    }
  } by {
    parity.only(
      lamp,
      model.width(),
      column => model.factor(switch, column) and model.reduced(column, lamp),
    )
  }

  prove every switch in 0..wiring.size {
    every lamp in 0..model.width() {
      model.is_left(switch, lamp) == model.parts_flip(switch, lamp)
    }
  } by {
    parity.only(
      switch,
      model.wiring.size,
      part => model.has_part(switch, part) and model.flips(part, lamp),
    )
  }
}
