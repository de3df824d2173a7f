// Gauss-Jordan elimination over bits, done in place.
//
// Each switch starts with an equation, such as "switch 4 = lamp 1 + lamp 2", which is a row with a
// bit for each lamp. Since + is exclusive-or, solving that for lamp 1 gives "lamp 1 = switch 4 +
// lamp 2". That's the same row, if lamp 1's column now stands for switch 4. Lamp 1 has become a
// *pivot*, and it's substituted out of every other equation. So the rows record which switches they
// combine, with no second matrix beside them.
//
// A switch is *essential* if its equation was solved for a lamp. Otherwise it's *redundant*, and
// its equation ends up listing the essential switches that have the same effect.

import ./bits

// Eliminates as many lamps as it can, and returns the switch that each lamp's column now stands
// for, or none for a lamp that didn't become a pivot.
//
// A pivot always comes from the first equation that has one to give. That makes a switch redundant
// exactly when earlier switches can do what it does, as in a plain elimination.
pub fn eliminate(edit equations: [List<u64>], lamp_count: Size) -> List<Size?> {
  var pivot_switches = List<Size?>(), unsolved = List.filled_by(equations.size, switch => switch)
  for lamp in 0..lamp_count {
    found = unsolved.find_where(switch => bits.has(equations[switch], lamp))
    pivot_switch = found.map(at => unsolved.remove(at))
    pivot_switches.push(pivot_switch)
    if pivot_switch is some(switch) { substitute(edit equations, lamp, switch) }
  }

  pivot_switches
}

fn substitute(edit equations: [List<u64>], lamp: Size, switch: Size) {
  pivot = copy equations[switch]
  for other, edit equation in equations {
    if other != switch and bits.has(equation, lamp) {
      bits.flip(edit equation, lamp)
      bits.xor_into(edit equation, pivot)
    }
  }
}
