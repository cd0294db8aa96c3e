// How hard gravity pulls, as a multiple of our own universe's.
pub table Gravity | label: Str | factor: F32 {
  half            | "Half"     | 0.5
  ours            | "Ours"     | 1
  double          | "Double"   | 2
}
