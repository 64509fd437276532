// Dates for the other tests, whose counts are all taken on the same day.
import time { Date }
import ./waiting { Cutoff }

pub fn date(text: Str) -> Date { Date.parse(text) else panic("that's a date") }

pub fn today() -> Date { date("2027-01-04") }

pub fn days_ago(days: Int) -> Date { today().plus_days(-days) else panic("that's a date") }

// Today, with the default wait.
pub fn usual_cutoff() -> Cutoff { Cutoff { as_of: today(), wait_days: 14 } }
