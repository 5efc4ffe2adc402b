// Helpers that the tests share.
import time { Date }

pub fn date(text: Str) -> Date { Date.parse(text) else panic("the test's date is valid") }
