// Calls `show` on each frame with a fraction that grows to 1 over this time. For someone who has
// asked for less motion, it goes straight to the end.
pub fn animate(time: Duration, show: fn(F64)) {
  if not Window.matches_media("(prefers-reduced-motion: reduce)") {
    show(0.0)
    start = await Window.next_frame()
    loop {
      fraction = (await Window.next_frame() - start) / F64(time.ms())
      if fraction >= 1.0 { break }
      show(fraction)
    }
  }

  show(1.0)
}

// A part of a whole number, for an animation that's this far along.
pub fn portion(whole: Int, fraction: F64) -> Int {
  (F64(whole) * fraction).round().to_int_clamped()
}
