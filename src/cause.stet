// The names for what can go wrong with a cloth, and how to tell each.

// This is what the player has to tell apart. Each flaw takes its kind's `cost` off a cloth's value.
pub table Kind | title: Str   | letter: Str | cost: u8 {
  loom_fault   | "loom fault" | "L"         | 25
  wear         | "wear"       | "W"         | 35
  mend         | "mend"       | "M"         | 10
}

// These are in the order that they happen in a cloth's life.
pub table Cause | kind: Kind  | title: Str {
  misthreading  | :loom_fault | "misthreaded end"
  stray_end     | :loom_fault | "stray end"
  mispick       | :loom_fault | "mispick"
  threadbare    | :wear       | "threadbare patch"
  moth_hole     | :wear       | "moth hole"
  snag          | :wear       | "snag"
  darn          | :mend       | "darn"
  inset         | :mend       | "inset"
  reweave       | :mend       | "invisible mend"
}

pub table how_to_tell(cause: Cause) -> Str {
  :misthreading => "One lengthwise thread goes over and under out of turn, from edge to edge."
  :stray_end    => "One lengthwise thread is the wrong color, from edge to edge."
  :mispick      => "One crosswise thread goes over and under out of turn, from edge to edge."
  :threadbare   => "The pattern is right, but the threads are thin and pale, with a ragged edge."
  :moth_hole    => "A few threads are gone, and the ones around them are thin."
  :snag         => "One thin thread floats over many others, and then goes back to the pattern."
  :darn         => "A square of new yarn goes over one and under one, whatever the pattern is."
  :inset        => "A square of new yarn has the right pattern, but is one thread out of step."
  :reweave      => "Every crossing is right. Only the twist of the new yarn gives the square away."
}
