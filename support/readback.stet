// Reads a board's answers back in the form that reference/plain.stet takes and gives.

import ../lamps { Board, Impossible }

// Returns the lamps that each switch flips.
pub fn wiring_of(board: Board) -> List<List<Int>> {
  List.filled_by(board.switch_count(), switch => board.lamps_of(switch))
}

// Returns the lamps that `start` reports for an impossible position, or none if it starts a game.
pub fn stuck_lamps(board: Board, lit: [Int]) -> List<Int>? {
  _ = board.start(lit) catch Impossible(reason) { return reason.stuck_lamps }
  none
}
