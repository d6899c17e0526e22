// What a caller's policy is shown, and the parts to build one from.

import ./component { Entry }
import ./rules { Advice, Budget }

// A build that's about to be judged. The history is borrowed, and doesn't have this build yet.
pub data Review { name: Str, size: Size, budget: Budget?, history: [Entry] }

// The sizes of the last `count` builds that passed, newest first. That includes flagged builds, so
// a policy can come to trust a drop that lasts.
pub fn Review.recent_sizes(self, count: Size) -> List<Size> {
  spec passed = passing_sizes(@history)

  claim result == passed[..min(count, passed.size)]

  var sizes = List<Size>()
  for at, entry in reverse @history {
    invariant sizes.size <= count and sizes + passing_sizes(@history[..at]) == passed

    if sizes.size >= count { break }
    if entry is :evaluated(evaluation) and evaluation.passed() { sizes.push(evaluation.size) }
  }

  sizes
}

// The sizes of all the builds that passed, newest first.
spec fn passing_sizes(history: [Entry]) -> [Size] {
  last = history.last() else return []
  earlier = passing_sizes(history[..history.size - 1])
  if last is :evaluated(build) and build.verdict != :exceeded {
    [build.size] + earlier
  } else {
    earlier
  }
}

pub type Percent = Int where 0 <= it <= 100

// Advises a headroom that's a share of the build's size, rounded up.
pub fn Review.percent_headroom(self, percent: Percent) -> Advice {
  claim result is :headroom(bytes) and 0 <= bytes * 100 - @size * percent < 100

  :headroom((@size * percent).ceil_div(100))
}
