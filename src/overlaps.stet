// Finds the shifts that have to be held for review.
import ./shifts { Shift }

// Whether two shifts share a minute. One that starts as another ends doesn't.
spec fn overlap(a: Shift, b: Shift) -> Bool { max(a.start, b.start) < min(a.end, b.end) }

spec fn overlaps_another(own: [Shift], at: Int) -> Bool {
  0 <= at < own.size and any other in 0..own.size { other != at and overlap(own[at], own[other]) }
}

// Takes one person's shifts in order of their starts, and says of each whether it's held.
pub fn find_held(own: [Shift]) -> List<Bool> {
  require every at in 1..own.size { own[at - 1].start <= own[at].start }

  claim result.size == own.size
  claim every at, is_held in result { is_held == overlaps_another(own, at) }

  var held = List<Bool>()
  var latest = 0  // Of the shifts so far, this is the one that ends last.
  for at, shift in own {
    invariant held.size == at and 0 <= latest < max(at, 1)
    invariant every done in 0..at { own[done].end <= own[latest].end }
    invariant every done, is_held in held { is_held == overlaps_another(own, done) }

    overlaps_earlier = at > 0 and own[latest].end > shift.start
    overlaps_later = at + 1 < own.size and own[at + 1].start < shift.end
    prove if overlaps_earlier { overlap(own[at], own[latest]) }
    prove if overlaps_later { overlap(own[at], own[at + 1]) }
    prove (overlaps_earlier or overlaps_later) == overlaps_another(own, at)
    held.push(overlaps_earlier or overlaps_later)
    if shift.end > own[latest].end { latest = at }
  }

  held
}
