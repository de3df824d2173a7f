// Gauss-Jordan elimination over bits, done in place.
//
// Each switch starts with an equation, such as "switch 4 = lamp 1 + lamp 2", which is a row with a
// bit for each lamp. Since + is exclusive-or, solving that for lamp 1 gives "lamp 1 = switch 4 +
// lamp 2". That's the same row, if lamp 1's column now stands for switch 4. Lamp 1 has become a
// *pivot*, and it's substituted out of every other equation. So the rows record which switches they
// combine, with no second matrix beside them.
//
// A switch is *essential* if its equation was solved for a lamp. Otherwise it's *redundant*, and
// its equation ends up listing the essential switches that have the same effect.
//
// Lamps are eliminated a word at a time: up to 64 pivots are found, and then they're all
// substituted in one pass over the other equations.

import ./bits
import ./substitution { Pivots, Substituter }

// Eliminates as many lamps as it can, and returns the switch that each lamp's column now stands
// for, or none for a lamp that didn't become a pivot.
//
// A pivot always comes from the first equation that has one to give. That makes a switch redundant
// exactly when earlier switches can do what it does, as in a plain elimination.
pub fn eliminate(edit equations: [List<u64>], lamp_count: Size) -> List<Size?> {
  var pivot_switches = List<Size?>.filled(lamp_count, none)
  var is_solved = List.filled(equations.size, false)
  var substituter = Substituter.new()
  for word in 0..lamp_count.ceil_div(64) {
    pivots = find_pivots(edit equations, is_solved, word)
    bits.each_in_word(pivots.mask, bit => {
      pivot_switches[word * 64 + bit] = pivots.switches[bit]
      is_solved[pivots.switches[bit]] = true
    })

    substituter.substitute(edit equations, pivots)
  }

  pivot_switches
}

// Solves equations for as many of a word's lamps as possible, and substitutes those into each
// other. Every other equation is left as it was.
fn find_pivots(edit equations: [List<u64>], is_solved: [Bool], word: Size) -> Pivots {
  var pivots = Pivots { word, mask: 0, switches: [0; 64] }
  for switch in 0..equations.size {
    if is_solved[switch] { continue }

    // One word is enough to tell whether substitution would leave a lamp to solve for.
    var lamps = equations[switch][word]
    bits.each_in_word(lamps & pivots.mask, bit => lamps ^= equations[pivots.switches[bit]][word])
    lamps &= ~pivots.mask
    if lamps == 0 { continue }

    add_pivot(edit equations, edit pivots, switch, lamps.trailing_zeros())
    if pivots.mask == u64.max_value() { break }
  }

  pivots
}

fn add_pivot(edit equations: [List<u64>], edit pivots: Pivots, switch: Size, bit: Size) {
  // All of these are cleared first, since the equations that are added reuse their columns.
  earlier = equations[switch][pivots.word] & pivots.mask
  equations[switch][pivots.word] ^= earlier
  bits.each_in_word(earlier, other => add_equation(edit equations, switch, pivots.switches[other]))

  lamp = pivots.word * 64 + bit
  bits.each_in_word(pivots.mask, other => {
    other_switch = pivots.switches[other]
    if bits.has(equations[other_switch], lamp) {
      bits.flip(edit equations[other_switch], lamp)
      add_equation(edit equations, other_switch, switch)
    }
  })

  pivots.mask |= u64(1) << bit
  pivots.switches[bit] = switch
}

fn add_equation(edit equations: [List<u64>], target: Size, source: Size) {
  equations.edit_two(target, source, (edit sum, edit added) => bits.xor_into(edit sum, added))
}
