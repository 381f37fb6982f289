// The order in which rules take effect, and the rule for ties.
import ./ramp { Minute, Span, Temperature }

// One day's start of the rule on `line` of the schedule.
pub data Firing { minute: Minute, line: Size, target: Temperature, ramp: Span }

// Returns the firings that take effect, earliest first. Of those in the same minute, only the one
// from the last line does.
pub fn winners(firings: [Firing]) -> List<Firing> {
  claim every i in 0..result.size {
    every j in i + 1..result.size { result[i].minute < result[j].minute }
  }

  // None is made up, and one is only left out for a later line that starts in the same minute.
  claim every winner in result { firings.has(winner) }
  claim every firing in firings {
    any winner in result {
      winner.minute == firing.minute and winner.line >= firing.line
    }
  }

  var ordered = firings.sorted_by(firing => (firing.minute, -firing.line))
  ordered.dedup_by(firing => firing.minute)
  ordered
}
