// Sample boards. On those with rows and columns, the lamp and the switch in column x of row y both
// have the number y * width + x.

pub module

import random
import ./lamps { Board }

// The classic board, where a switch flips its own lamp and those above, below and beside it.
pub fn grid(width: Size, height: Size) -> Board {
  with_cells(width, height, (x, y) => {
    neighborhood(x, y).filter(((column, row)) => 0 <= column < width and 0 <= row < height)
  })
}

// A grid whose opposite edges are joined.
pub fn torus(width: Size, height: Size) -> Board {
  with_cells(width, height, (x, y) => {
    cells = neighborhood(x, y)
      .map(((column, row)) => { (column.floor_mod(width), row.floor_mod(height)) })

    Set.of(cells).keys()  // On a narrow torus, a cell can be a neighbor from both sides.
  })
}

// A circle of lamps, where a switch flips its own and the one on each side.
pub fn ring(size: Size) -> Board { torus(size, 1) }

// A grid where a switch flips its whole row and its whole column.
pub fn crosses(width: Size, height: Size) -> Board {
  with_cells(width, height, (x, y) => {
    across = List.filled_by(width, column => (Int(column), y))
    down = List.filled_by(height, row => (x, Int(row)))
    across + down.filter(cell => cell != (x, y))
  })
}

// A board where each switch flips `lamps_per_switch` lamps, which the seed chooses.
pub fn tangle(lamp_count: Size, switch_count: Size, lamps_per_switch: Size, seed: Int) -> Board {
  require lamps_per_switch <= lamp_count

  var rng = random.new(seed), switches = List<List<Int>>()
  all_lamps = List.filled_by(lamp_count, lamp => Int(lamp))
  for _ in 0..switch_count { switches.push(rng.sample(all_lamps, lamps_per_switch)) }

  sample_board(lamp_count, switches)
}

fn neighborhood(x: Int, y: Int) -> List<(Int, Int)> {
  [(x, y), (x - 1, y), (x + 1, y), (x, y - 1), (x, y + 1)]
}

// Makes a board with a lamp and a switch in each cell. `reach` lists the cells that a switch flips.
fn with_cells(width: Size, height: Size, reach: fn(Int, Int) -> List<(Int, Int)>) -> Board {
  var switches = List<List<Int>>()
  for y in 0..height {
    for x in 0..width {
      switches.push(reach(x, y).map(((column, row)) => row * width + column))
    }
  }

  sample_board(switches.size, switches)
}

fn sample_board(lamp_count: Size, switches: [List<Int>]) -> Board {
  Board.new(lamp_count, switches) catch e { panic("a sample board is miswired: {e}") }
}
