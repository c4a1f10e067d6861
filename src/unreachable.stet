// Marks a place that no run can reach. Unlike a `panic`, a call of this has to be proved
// impossible.
pub fn ruled_out(reason: Str) -> never {
  proved require false

  panic("{reason}")
}
