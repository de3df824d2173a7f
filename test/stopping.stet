// Checks that a native game can stop a long search, by a limit on its task's CPU time.

import tasks
import ../boards
import ../support/checks { Mismatch, check }

fn check_stops<E: Copy>(what: Str, search: concurrent fn() -> Int fails E) fails E | Mismatch {
  start = Clock.monotonic()
  limits = tasks.Limits { cpu: :total(200ms) }
  _ = tasks.isolated(limits, f: search) catch tasks.StopReport(report) {
    check(report.reason is :cpu and Clock.monotonic() - start < 10s, what)
    return
  }

  fail Mismatch { what }
}

// Left alone, each of these takes about 40 s.
fn main() {
  board = boards.grid(39, 39)
  check_stops("stopping a deal by par", () => board.deal_par(300, 1, 32).hints_left())
  check_stops("stopping a route", () => {
    var game = board.deal(700, 1)
    game.route(32).switches.size
  })
}
