// What the calls can fail with.

part of lamps

// Why a description of a board was refused.
pub type WiringError = unknown_lamp(switch: Int, lamp: Int) | repeated_lamp(switch: Int, lamp: Int)

WiringError is Shown {
  fn text(self) -> Text {
    match self {
      :unknown_lamp(switch, lamp) => "switch {switch} lists lamp {lamp}, which isn't on the board"
      :repeated_lamp(switch, lamp) => "switch {switch} lists lamp {lamp} twice"
    }
  }
}

// A position, or a use of the wand, named a lamp that isn't on the board.
pub data UnknownLamp { lamp: Int }

UnknownLamp is Shown {
  fn text(self) -> Text { "lamp {@lamp} isn't on the board" }
}

// A press named a switch that isn't on the board.
pub data UnknownSwitch { switch: Int }

UnknownSwitch is Shown {
  fn text(self) -> Text { "switch {@switch} isn't on the board" }
}

// No presses turn a position's lamps off, and `stuck_lamps` shows why. An odd number of them are
// lit, and every switch flips an even number of them, so at least one will always be lit.
pub data Impossible { stuck_lamps: List<Int> }

Impossible is Shown {
  fn text(self) -> Text { "no presses turn off all of the lamps {@stuck_lamps}" }
}

// The presses that a game was to start with don't turn its lamps off.
pub data NotASolution {}

NotASolution is Shown {
  fn text(self) -> Text { "those presses don't turn the lamps off" }
}

// The board has no unsolved puzzle of the length that was asked for.
pub data NoSuchPuzzle { presses: Int, max_presses: Size }

NoSuchPuzzle is Shown {
  fn text(self) -> Text {
    if @max_presses == 0 { return "can't deal a puzzle, since no switch flips a lamp" }
    "can't deal a puzzle of {@presses} presses: this board's take from 1 to {@max_presses}"
  }
}

// A par can't be vouched for, since the board has `shortcuts` redundant switches that could save a
// press, and the effort doesn't cover that many.
pub data TooManyShortcuts { shortcuts: Size }

TooManyShortcuts is Shown {
  fn text(self) -> Text {
    "can't deal by par: the effort doesn't cover the redundant switches that could help, "
      + "of which this board has {@shortcuts}"
  }
}

// The search for a puzzle gave up. There may still be one, but a board's hardest pars may be out of
// reach of any seed that's tried, so try a lower par.
pub data NoPuzzleFound { par: Int }

NoPuzzleFound is Shown {
  fn text(self) -> Text {
    "didn't find a puzzle of par {@par}, though there may be one"
  }
}
