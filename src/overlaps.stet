// Finds the shifts that have to be held for review.
import ./shifts { Shift }

// Whether two shifts share a minute. One that starts as another ends doesn't.
pub spec fn overlap(a: Shift, b: Shift) -> Bool { max(a.start, b.start) < min(a.end, b.end) }

// Whether `shift`, which is one of a person's `own`, overlaps any but itself. A repeated row does.
pub spec fn is_overlapping(own: [Shift], shift: Shift) -> Bool {
  own.count(other => overlap(shift, other)) > 1
}

// Whether `found` is another shift that overlaps the one at `at`, or rightly says that there's
// none.
spec fn is_overlap_of(own: [Shift], at: Int, found: Size?) -> Bool {
  if not (0 <= at < own.size) { return false }
  if found is some(other) {
    return other < own.size and other != at and overlap(own[at], own[other])
  }

  every other in 0..own.size { other == at or not overlap(own[at], own[other]) }
}

// Takes one person's shifts in order of their starts. For each, it gives the position of another
// that overlaps it, if there is one.
pub fn find(own: [Shift]) -> List<Size?> {
  require every at in 1..own.size { own[at - 1].start <= own[at].start }

  claim result.size == own.size
  claim every at, found in result { is_overlap_of(own, at, found) }
  claim every at, found in result { (found is not none) == is_overlapping(own, own[at]) } by {
    counts_another(own, at, found)
  }

  var others = List<Size?>()
  var latest = 0  // Of the shifts so far, this is the one that ends last.
  for at, shift in own {
    invariant others.size == at and 0 <= latest < max(at, 1)
    invariant every done in 0..at { own[done].end <= own[latest].end }

    other: Size? = if at > 0 and own[latest].end > shift.start {
      latest
    } else if at + 1 < own.size and own[at + 1].start < shift.end {
      at + 1
    } else {
      none
    }

    others.push(other)
    if shift.end > own[latest].end { latest = at }
  }

  others
}

proof fn counts_another(own: [Shift], at: Int, found: Size?) {
  require is_overlap_of(own, at, found)

  claim (found is not none) == is_overlapping(own, own[at])
}
