// What the requests and replies of several routes have in common.
import error
import json { Json }
import sql { Row }
import time { Date }
import server/owned
import ./period { Period }

pub type Name = Text
  where 1 <= it.char_count() <= 200 and not it.is_blank(), "must have 1 to 200 characters"

pub data Named is Json, Row { id: Int, name: Text }

// The reply to a request that adds a record.
pub data Added is Json, Row { id: Int }

// Reads a list's `after` and `limit` from the query string.
pub type Paging = owned.Wanted<500>

// Fails with 400 unless the day has begun somewhere. The earliest time zone is 14 hours ahead of
// UTC.
pub fn check_has_come(field: Str, day: Date) {
  if day > time.date(Clock.now() + 14h) {
    fail error.with_field(error.bad_request("That day hasn't come yet.", code: "in_future"), field)
  }
}

// A request to end a period, or to move its end. `extend` says that a later end is intended.
pub data End is Json { ends_before: Date, extend: Bool = false }

// Fails unless the period may be given this end. `can_grow` says whether its kind of record can
// ever be made longer.
pub fn End.check(self, current: Period, can_grow: Bool) {
  spec is_extension = can_grow and @extend
  claim succeeds
    == (current.starts_on <= @ends_before
      and (is_extension or (if current.ends_before is some(end) { @ends_before <= end })))

  // The harm: ending a record gives it a day that it didn't have.
  claim every day: Date {
    if succeeds and not is_extension and current.starts_on <= day < @ends_before {
      current.has(day)
    }
  }

  if @ends_before < current.starts_on {
    fail error.with_field(error.bad_request("A period can't end before it starts."), "ends_before")
  }

  if current.ends_before is some(end) and end < @ends_before and not (can_grow and @extend) {
    advice: Literal = if can_grow {
      `It already ends before {end}. To correct or prolong it on purpose, add "extend": true.`
    } else {
      `It already ends before {end}, and can't be made longer. Instead, add a new approval.`
    }

    refusal = error.conflict("That's later than its present end.", code: "already_ends_earlier")
    fail error.with_sentence(refusal, advice, [("end", "{end}")])
  }
}
