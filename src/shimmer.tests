import ./cloth { Cloth }
import ./flaw { Flaw }
import ./draft { Shaft }
import ./tweeds { Colorway, Tweed }

// The diamond repeats every 16 threads both ways, and turns after threads 23 and 31.
test "in a broken twill, only a fault that twins the thread at a turn is dull" {
  sound = Cloth(Tweed { pattern: :diamond, colors: each(Colorway.all) }.draft())
  var dull_ends = List<(Int, Int)>(), dull_picks = List<(Int, Int)>()
  for thread in 16..32 {
    for wrong in 0..4 {
      if is_dull(sound, :misthreading(thread, wrong)) { dull_ends.push((thread, wrong)) }
      if is_dull(sound, :mispick(thread, wrong)) { dull_picks.push((thread, wrong)) }
    }
  }

  expect dull_ends == [(17, 0), (22, 3), (25, 1), (30, 2)] and dull_picks == dull_ends
}

// No flaw is dealt within six threads of an edge.
type Inland = Int where 6 <= it < 138

// So far, which faults are dealt depends only on the weave. If this fails, it has come to depend on
// the colors too, and some bundles have changed.
test "in any colors, a fault is dull only at the turn of a broken twill" (
  tweed: Tweed,
  thread: Inland,
  wrong: Shaft,
) {
  set_time_limit(120s)
  sound = Cloth(tweed.draft())
  is_twin = [(1, 0), (6, 3), (9, 1), (14, 2)].has((thread % 16, wrong))
  expect is_dull(sound, :misthreading(thread, wrong))
    == (is_twin and tweed.pattern is :herringbone | :diamond)
  expect is_dull(sound, :mispick(thread, wrong)) == (is_twin and tweed.pattern is :diamond)
}

fn is_dull(take cloth: Cloth, fault: Flaw) -> Bool {
  cloth.suffer(fault) and not shimmers(cloth.fabric, fault.area())
}
