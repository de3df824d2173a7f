// Random boards and positions for the tests and the benchmark.

import random { Rng }

// Each of these leads elimination down different paths.
pub type Style =
  | dense            // A switch flips about half of the lamps.
  | sparse           // A switch flips up to three lamps, and may flip none.
  | lopsided         // A few switches flip most lamps, and the rest flip one.
  | echoed_switches  // Half of the switches do what two earlier ones do together.
  | echoed_lamps     // Half of the lamps are wired just like an earlier one.

pub fn wiring(
  style: Style,
  lamp_count: Size,
  switch_count: Size,
  edit rng: Rng,
) -> List<List<Int>> {
  if lamp_count == 0 { return List.filled(switch_count, List<Int>()) }

  // Lamps that have the same leader are flipped by the same switches.
  var leaders = List<Int>()
  for lamp in 0..lamp_count {
    is_echo = style is :echoed_lamps and lamp > 0 and rng.chance(0.5)
    leaders.push(if is_echo { leaders[rng.below(lamp)] } else { lamp })
  }

  var switches = List<List<Int>>()
  for switch in 0..switch_count {
    lamps = match style {
      :sparse => Set.of(numbers_below(lamp_count, rng.below(4), edit rng)).keys()
      :lopsided if rng.chance(0.05) => subset(lamp_count, 0.9, edit rng)
      :lopsided => numbers_below(lamp_count, 1, edit rng)
      :echoed_switches if switch > 0 and rng.chance(0.5) => {
        in_just_one(switches[rng.below(switch)], switches[rng.below(switch)], lamp_count)
      }
      :dense | :echoed_switches | :echoed_lamps => {
        is_flipped = List.filled_by(lamp_count, _ => rng.chance(0.5))
        numbers_where(lamp_count, lamp => is_flipped[leaders[lamp]])
      }
    }

    switches.push(lamps)
  }

  switches
}

// Each of `shortcut_count + 1` lamps has a switch of its own. Then come the shortcuts, which each
// flip lamp 0 and one other.
pub fn fan(shortcut_count: Size) -> List<List<Int>> {
  alone: List<List<Int>> = List.filled_by(shortcut_count + 1, lamp => [Int(lamp)])
  alone + alone[1..].map(lamps => [0] + lamps)
}

// Returns those of the first three lamps whose bits are set, so that counting tries every set.
pub fn lamps_in(bits: Int) -> List<Int> { [0, 1, 2].filter(lamp => ((bits >> lamp) & 1) == 1) }

// Returns each number below `limit` with this probability.
pub fn subset(limit: Size, probability: F64, edit rng: Rng) -> List<Int> {
  numbers_where(limit, _ => rng.chance(probability))
}

// Returns `count` numbers that may repeat, or none at all if `limit` is 0.
pub fn numbers_below(limit: Size, count: Size, edit rng: Rng) -> List<Int> {
  if limit == 0 { [] } else { List.filled_by(count, _ => rng.below(limit)) }
}

// Returns 512 random bits.
pub fn line(edit rng: Rng) -> [u64; 8] {
  var words = [u64(0); 8]
  for edit word in words { word = rng.next() }
  words
}

fn in_just_one(first: [Int], second: [Int], limit: Size) -> List<Int> {
  var counts = List.filled(limit, 0)
  for number in first + second { counts[number] += 1 }
  numbers_where(limit, number => counts[number] == 1)
}

fn numbers_where(limit: Size, is_wanted: fn(Int) -> Bool) -> List<Int> {
  var numbers = List<Int>()
  for number in 0..limit {
    if is_wanted(number) { numbers.push(number) }
  }

  numbers
}
