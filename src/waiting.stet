// Whether a post is still waiting for its first readers. That goes by its present counts and its
// age, so nothing is saved about it, and a post that loses readers may wait again.
import json { Json }
import ./ranking { Counts }

const enough_readers = 20
const longest_wait_seconds = 604_800  // seven days

pub type Status = waiting | heard | lapsed
pub Status is Json

pub fn is_heard(counts: Counts) -> Bool { counts.readers >= enough_readers }

// The first second of the server's clock whose posts haven't lapsed.
pub fn earliest_second(now: Moment) -> Int { now.seconds() - longest_wait_seconds + 1 }

pub fn status(counts: Counts, age_seconds: Int) -> Status {
  claim (result is :heard) == (counts.readers >= 20)
  claim (result is :waiting) == (counts.readers < 20 and age_seconds < 604_800)

  if is_heard(counts) { return :heard }
  if age_seconds < longest_wait_seconds { :waiting } else { :lapsed }
}
