// How a post's counts and age become its score. Nothing here knows what language a post is in.
// It's all in integers, so that equal counts give exactly equal scores.

// Shares are in millionths.
pub const everyone = 1_000_000
pub type Share = Int where 0 <= it <= everyone

// This is far more residents than a server could hold, and keeps the arithmetic within an i128.
pub type Count = Int where 0 <= it <= 1_000_000_000_000

// `readers` are the residents who were shown a post in a language that they read, and `votes` are
// those among them who approve of it.
pub data Counts { readers: Count = 0, votes: Count = 0 } where votes <= readers

// Whether the share of readers who voted is at least two standard errors above `share`. With n
// readers, v votes and p = share / everyone, that's v/n - p >= 2 * sqrt(p * (1 - p) / n).
spec fn is_well_above(counts: Counts, share: Int) -> Bool {
  surplus = counts.votes * everyone - counts.readers * share
  surplus > 0 and surplus * surplus >= 4 * counts.readers * share * (everyone - share)
}

// A cautious estimate of the share of readers who approve: the lower end of the Wilson score
// interval at two standard errors (about 95%), rounded down.
pub fn Counts.approval(self) -> Share {
  claim result == 0 or is_well_above(self, result)
  claim not is_well_above(self, result + 1)
  claim result * @readers <= @votes * everyone
  claim if @votes == 0 { result == 0 }

  var low: Share = 0, high: Share = everyone
  while high - low > 1 {
    // This is a binary search for the last share that the votes are well above.
    invariant low == 0 or is_well_above(self, low)
    invariant not is_well_above(self, high)

    middle = (low + high) / 2
    surplus = i128(@votes) * everyone - i128(@readers) * middle
    needed = 4 * i128(@readers) * middle * (everyone - middle)
    if surplus > 0 and surplus * surplus >= needed { low = middle } else { high = middle }
  }

  low
}

// Each second of age costs a millionth, or 8.64 percentage points a day. So a new post, which
// nobody has read yet, starts above those whose time has passed.
pub fn score(counts: Counts, age_seconds: Int) -> Int { counts.approval() - age_seconds }

// Every score falls at the same rate, so sorting by this sorts by score at any time. That lets the
// store keep posts in order.
pub fn sort_key(counts: Counts, posted: Moment) -> Int { counts.approval() + posted.seconds() }

pub fn age_seconds(posted: Moment, now: Moment) -> Int { now.seconds() - posted.seconds() }

pub proof fn sort_keys_are_in_order_of_score(
  a: Counts,
  a_posted: Moment,
  b: Counts,
  b_posted: Moment,
  now: Moment,
) {
  claim (sort_key(a, a_posted) < sort_key(b, b_posted))
    == (score(a, age_seconds(a_posted, now)) < score(b, age_seconds(b_posted, now)))
}

// So a vote never lowers the estimate, and a reader who doesn't vote never raises it.
pub proof fn better_counts_never_score_lower(worse: Counts, better: Counts, age: Int) {
  require better.votes >= worse.votes, better.readers <= worse.readers
  claim better.approval() >= worse.approval()
  claim score(better, age) >= score(worse, age)

  if worse.approval() > better.approval() {
    well_above_with_better_counts(worse, better, worse.approval())
    well_above_any_lower_share(better, worse.approval(), better.approval() + 1)
  }
}

proof fn well_above_with_better_counts(worse: Counts, better: Counts, share: Share) {
  require better.votes >= worse.votes, better.readers <= worse.readers
  require is_well_above(worse, share)
  claim is_well_above(better, share)

  small = worse.votes * everyone - worse.readers * share
  large = better.votes * everyone - better.readers * share
  mul_monotonic(small, large, small)
  mul_monotonic(small, large, large)
  mul_monotonic(better.readers, worse.readers, 4 * share * (everyone - share))
}

proof fn well_above_any_lower_share(counts: Counts, high: Share, low: Share) {
  require low <= high, is_well_above(counts, high)
  claim is_well_above(counts, low)

  n = counts.readers
  near = counts.votes * everyone - n * high
  far = counts.votes * everyone - n * low
  prove 0 < near <= far
  prove high < everyone

  // The surplus grows at least as fast as the distance from `everyone` does.
  prove far * (everyone - high) - near * (everyone - low)
    == everyone * (n - counts.votes) * (high - low)
  mul_monotonic(near * (everyone - low), far * (everyone - high), far)
  mul_monotonic(near, far, near * (everyone - low))
  mul_monotonic(4 * n * high * (everyone - high), near * near, everyone - low)
  mul_monotonic(low, high, 4 * n * (everyone - high) * (everyone - low))
  scaling_keeps_order(4 * n * low * (everyone - low), far * far, everyone - high)
}
