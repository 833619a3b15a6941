// What the programs in this folder use in place of `expect`, which only a test can have. This file
// has no main, so it isn't run as a script.

pub fn check(is_right: Bool, what: Str) {
  if not is_right { panic("wrong: {what}") }
}
