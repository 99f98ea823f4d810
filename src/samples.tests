// Helpers that the tests of the rules share.
import time { Date }

pub fn on(text: Str) -> Date { Date.parse(text) else panic("a test's date is valid") }
