// The names for what can go wrong with a cloth.

// This is what the player has to tell apart. Each flaw takes its kind's `cost` off a cloth's value.
pub table Kind | title: Str   | letter: Str | cost: u8 {
  loom_fault   | "loom fault" | "L"         | 25
  wear         | "wear"       | "W"         | 35
  mend         | "mend"       | "M"         | 10
}

// These are in the order that they happen in a cloth's life.
pub table Cause | kind: Kind  | title: Str {
  misthreading  | :loom_fault | "misthreaded end"
  stray_end     | :loom_fault | "stray end"
  mispick       | :loom_fault | "mispick"
  threadbare    | :wear       | "threadbare patch"
  moth_hole     | :wear       | "moth hole"
  snag          | :wear       | "snag"
  darn          | :mend       | "darn"
  inset         | :mend       | "inset"
  reweave       | :mend       | "invisible mend"
}
