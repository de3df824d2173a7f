// What the scripts in test/ use in place of `expect`, which only a test can.

pub data Mismatch { what: Text }

pub fn check(holds: Bool, what: Str) {
  if not holds { fail Mismatch { what } }
}
