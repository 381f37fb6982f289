// The order in which rules take effect, and the rule for ties.
import ./minutes { Minute, Span }
import ./ramp { Temperature }

// When a rule starts. Times that the clock skips share the minute of its jump, and `rank` keeps
// them in order. It's the rule's time less the one that the clock shows, so it's usually 0. If the
// clock jumps to 03:00, a rule for 02:10 has a rank of -50, and one for 02:40 has -20.
pub data Start { minute: Minute, rank: Rank = 0 }
pub type Rank = Int where it <= 0

// Starts go by their minutes, and then by their ranks.
pub Start is Ordered

// One day's start of the rule on `line` of the schedule.
pub data Firing { start: Start, line: Size, target: Temperature, ramp: Span }

// In a tie, the last line wins. But rules that only share a minute because the clock jumped keep
// the order that they have on other days, so the one with the latest time wins.
spec fn wins_tie(winner: Firing, other: Firing) -> Bool {
  winner.start.rank > other.start.rank
    or (winner.start.rank == other.start.rank and winner.line >= other.line)
}

// Returns the firings that take effect, earliest first. Of those in the same minute, only one does.
pub fn winners(take firings: List<Firing>) -> List<Firing> {
  claim every i in 0..result.size {
    every j in i + 1..result.size { result[i].start.minute < result[j].start.minute }
  }

  // None is made up, and one is only left out for another that beats it in a tie.
  claim every winner in result { (old firings).has(winner) }
  claim every firing in old firings {
    any winner in result {
      winner.start.minute == firing.start.minute and wins_tie(winner, firing)
    }
  }

  // Sorting by line as well would be slower, so lines are only compared in a tie.
  firings.sort_by(firing => firing.start)
  var kept = List<Firing>()
  kept.reserve(firings.size)
  for index, firing in firings {
    invariant if index == 0 {
      kept.is_empty()
    } else {
      kept.last()?.start == firings[index - 1].start
    }

    if kept.last() is some(rival) and rival.start.minute == firing.start.minute {
      if rival.start == firing.start and rival.line > firing.line { continue }
      _ = kept.pop()
    }

    kept.push(firing)
  }

  kept
}
