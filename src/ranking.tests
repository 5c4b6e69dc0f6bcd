fn approval_of(votes: Count, readers: Count) -> Share { Counts { readers, votes }.approval() }

// The textbook formula for the Wilson interval's lower end, with z = 2.
fn wilson(votes: F64, readers: F64) -> F64 {
  share = votes / readers
  spread = 2.0 * (share * (1.0 - share) / readers + 1.0 / (readers * readers)).sqrt()
  (share + 2.0 / readers - spread) / (1.0 + 4.0 / readers)
}

test "the estimate is the Wilson bound, rounded down to a millionth" (a: Count, b: Count) {
  (votes, readers) = (min(a, b), max(a, b))
  if readers == 0 { return }
  rounded_off = wilson(F64(votes), F64(readers)) * 1e6 - F64(approval_of(votes, readers))
  expect -0.001 < rounded_off < 1.001
}

test "the ends of the range" {
  expect approval_of(0, 0) == 0
  expect approval_of(0, 50) == 0
  expect approval_of(1, 1) == 200_000
  expect approval_of(4, 4) == 500_000
  expect approval_of(1_000_000_000_000, 1_000_000_000_000) == 999_999
}

test "a small readership that approves beats a large one with more votes that doesn't" {
  expect approval_of(18, 20) > approval_of(60, 400)
}

test "one enthusiast doesn't beat a well-established majority" {
  expect approval_of(1, 1) < approval_of(30, 50)
}

test "a post loses a millionth each second" {
  counts = Counts { readers: 4, votes: 4 }
  expect score(counts, 0) == 500_000
  expect score(counts, age_seconds(Moment.epoch(), Moment.epoch() + 24h)) == 413_600
  expect score(Counts {}, 60) == -60
}
