// The order in which rules take effect, and the rule for ties.
import ./minutes { Minute, Span }
import ./ramp { Temperature }

// One day's start of the rule on `line` of the schedule. `delay` is 0 unless the clock skipped
// the rule's time, and is then how far past that time it jumped.
pub data Firing { minute: Minute, line: Size, target: Temperature, ramp: Span, delay: Size = 0 }

// In a tie, the last line wins. But rules that only share a minute because the clock jumped keep
// the order that they have on other days, so the one with the latest time wins.
spec fn wins_tie(winner: Firing, other: Firing) -> Bool {
  winner.delay < other.delay or (winner.delay == other.delay and winner.line >= other.line)
}

// Returns the firings that take effect, earliest first. Of those in the same minute, only one does.
pub fn winners(firings: [Firing]) -> List<Firing> {
  claim every i in 0..result.size {
    every j in i + 1..result.size { result[i].minute < result[j].minute }
  }

  // None is made up, and one is only left out for another that beats it in a tie.
  claim every winner in result { firings.has(winner) }
  claim every firing in firings {
    any winner in result { winner.minute == firing.minute and wins_tie(winner, firing) }
  }

  var ordered = firings.sorted_by(firing => (firing.minute, firing.delay, -firing.line))
  ordered.dedup_by(firing => firing.minute)
  ordered
}
