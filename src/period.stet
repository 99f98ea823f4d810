// A span of whole days.
import json { Json }
import sql { Row }
import time { Date }

// The end is the first day that's left out, so one period can end on the day that the next starts.
// A period with no end is still running, and one that ends on its first day has no days.
pub data Period { starts_on: Date, ends_before: Date? = none }
  where not (@ends_before is some(end) and end < @starts_on), "can't end before it starts"

pub Period is Json { writes_null = true }
pub Period is Row

pub fn Period.has_ended_by(self, day: Date) -> Bool { @ends_before is some(end) and end <= day }

pub fn Period.has(self, day: Date) -> Bool { @starts_on <= day and not @has_ended_by(day) }
