// A radiator's flow valve.

pub const closed = 0
pub const wide_open = 8

pub type Notch = Int where closed <= it <= wide_open

// The liters an hour that a valve passes with one bar across it. As on a real valve, the first few
// notches down from wide open change little, because the pipes are still the narrower part.
pub table conductance(notch: Notch) -> F64 {
  0 => 0.0
  1 => 70.0
  2 => 110.0
  3 => 170.0
  4 => 260.0
  5 => 420.0
  6 => 700.0
  7 => 1200.0
  8 => 2000.0
}
