// Tries both numbers of lanes, to find out which suits this processor. They give the same answers.
import ./flow { Lanes }
import ./grid
import ./motion { Pair, Refinement }

// The best of several tries leaves out a cold cache or an interruption. All take under 1 ms.
const tries = 5

// Sixteen lanes take about 0.7 times as long as eight with AVX-512, and 3 times as long with AVX2.
// The line is drawn well between those, so that a busy machine doesn't tip the choice.
pub fn fastest_lanes() -> Lanes {
  black = grid.filled_by(128, 16, (_, _) => u16(0))
  pair = Pair { before: black, after: black }
  var eight = time_taken(pair, :eight), sixteen = time_taken(pair, :sixteen)
  for _ in 1..tries {
    eight = min(eight, time_taken(pair, :eight))
    sixteen = min(sixteen, time_taken(pair, :sixteen))
  }

  if sixteen < eight + eight / 2 { :sixteen } else { :eight }
}

fn time_taken(pair: Pair, lanes: Lanes) -> Duration {
  start = Clock.monotonic()
  _ = flow.field_of(pair, Refinement { smoothing: 5, rounds: 32 }, lanes)
  Clock.monotonic() - start
}
