// Helpers that the tests share.
import time { Date }

pub fn date(text: Str) -> Date { Date.parse(text) else panic("the test's date is valid") }

// The four lines that every tutor's file needs. The start is a Sunday, and the ceremony a Saturday.
pub const heading: Str =
  "student: Maya\nreading: Genesis 1\nstart: 2027-01-10\nceremony: 2027-03-13\n"
