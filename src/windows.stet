// Slides a window along a run of days, of which some count toward a limit. Days are positions here,
// so the end of a year can't make any difference.

// Consecutive windows that all reach a threshold. A window is named by the position of its last
// day.
pub data Stretch { first: Size, fullest: Size, last: Size }

// Returns how many days count in the window that ends on each day.
pub fn counts(counted: [Bool], length: Int) -> List<Int> {
  require length >= 1
  claim result.size == counted.size
  claim every last, days in result {
    days == counted[max(last + 1 - length, 0)..last + 1].count(does_count => does_count)
  }

  var totals = List<Int>(), inside = 0
  for at, does_count in counted {
    invariant inside == counted[max(at - length, 0)..at].count(each => each)

    if does_count { inside += 1 }
    if at >= length and counted[at - length] { inside -= 1 }
    totals.push(inside)
  }

  totals
}

// A stretch passes `ceiling` at most once. Where it would pass it again, a new one begins.
pub fn stretches(totals: [Int], threshold: Int, ceiling: Int) -> List<Stretch> {
  claim every stretch in result {
    peaks_at_fullest(stretch, totals)
      and all_reach(stretch, totals, threshold)
      and passes_at_most_once(stretch, totals, ceiling)
  }

  claim every at, days in totals {
    days < threshold or any stretch in result { covers(stretch, at, totals) }
  }

  var found = List<Stretch>(), next = 0
  while next < totals.size {
    // No window that has been passed was missed.
    invariant every at in 0..next {
      totals[at] < threshold or any stretch in found { covers(stretch, at, totals) }
    }

    if totals[next] < threshold {
      next += 1
    } else {
      stretch = stretch_from(next, totals, threshold, ceiling)
      found.push(stretch)
      next = stretch.last + 1
    }
  }

  found
}

// Whether the window that ends at `at` is in the stretch, and holds no more than its fullest.
spec fn covers(stretch: Stretch, at: Int, totals: [Int]) -> Bool {
  stretch.first <= at <= stretch.last < totals.size
    and stretch.fullest < totals.size
    and totals[at] <= totals[stretch.fullest]
}

pub spec fn peaks_at_fullest(stretch: Stretch, totals: [Int]) -> Bool {
  stretch.first <= stretch.fullest <= stretch.last < totals.size
    and every at in stretch.first..=stretch.last { totals[at] <= totals[stretch.fullest] }
}

pub spec fn all_reach(stretch: Stretch, totals: [Int], threshold: Int) -> Bool {
  stretch.last < totals.size
    and every at in stretch.first..=stretch.last { totals[at] >= threshold }
}

pub spec fn passes_at_most_once(stretch: Stretch, totals: [Int], ceiling: Int) -> Bool {
  stretch.last < totals.size and every at in stretch.first..stretch.last {
    if totals[at] <= ceiling < totals[at + 1] {
      every earlier in stretch.first..at { totals[earlier] <= ceiling }
    }
  }
}

fn stretch_from(first: Size, totals: [Int], threshold: Int, ceiling: Int) -> Stretch {
  require first < totals.size, totals[first] >= threshold
  claim result.first == first and peaks_at_fullest(result, totals)
  claim all_reach(result, totals, threshold) and passes_at_most_once(result, totals, ceiling)

  var fullest = first, last = first
  while last + 1 < totals.size and totals[last + 1] >= threshold {
    if totals[fullest] > ceiling and totals[last] <= ceiling < totals[last + 1] { break }
    last += 1
    if totals[last] > totals[fullest] { fullest = last }
  }

  Stretch { first, fullest, last }
}

test "a day leaves the window after exactly its length" {
  expect counts([true, true, false, true, false, false, false], 3) == [1, 2, 2, 2, 1, 1, 0]
  expect counts([true, true], Int.max_value()) == [1, 2]
  expect counts([], 1).is_empty()
}

test "separate stretches are kept apart, and the first of two equal windows is the fullest" {
  expect stretches([1, 2, 3, 3, 2, 1, 2], 2, 3)
    == [Stretch { first: 1, fullest: 2, last: 4 }, Stretch { first: 6, fullest: 6, last: 6 }]
}

test "a stretch ends just before it would pass the ceiling again, but not if it only reaches it" {
  expect stretches([2, 3, 4, 3, 2, 3, 3, 4, 5, 4, 5], 2, 3)
    == [Stretch { first: 0, fullest: 2, last: 6 }, Stretch { first: 7, fullest: 8, last: 10 }]
}
