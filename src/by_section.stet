// Compares lists that have a count of stitches for each of a garment's sections. An empty list has
// no counts yet, so `fewer_of` and `further_of` then give the other one.

pub fn fewer_of(a: [Int], b: [Int]) -> List<Int> {
  List.filled_by(max(a.size, b.size), i => min(a.get(i) else b[i], b.get(i) else a[i]))
}

pub fn further_of(a: [Int], b: [Int]) -> List<Int> {
  List.filled_by(max(a.size, b.size), i => max(a.get(i) else b[i], b.get(i) else a[i]))
}

pub fn count_beyond(a: [Int], b: [Int]) -> Int {
  claim result == stitches_beyond(a, b)

  List.filled_by(a.size, i => max(a[i] - (b.get(i) else 0), 0)).sum()
}

pub spec fn stays_within(fewest: [Int], stitches: [Int]) -> Bool {
  stitches.size <= fewest.size and every i, count in stitches { fewest[i] <= count }
}

pub spec fn covers(furthest: [Int], stitches: [Int]) -> Bool {
  stitches.size <= furthest.size and every i, count in stitches { count <= furthest[i] }
}

// The stitches that `a` has and `b` lacks, section by section.
pub spec fn stitches_beyond(a: [Int], b: [Int]) -> Int {
  range_list(0, a.size).sum(i => max(a[i] - (b.get(i) else 0), 0))
}
