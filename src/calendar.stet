// The list's one calendar, which says what day it is for every member.
import settings
import time
import tzdata
import zone { Zone }

pub fn zone_from_settings() -> Zone {
  settings.parsed("TIME_ZONE", tzdata.load, "a name such as Europe/Paris") else Zone.new_utc()
}

pub fn day_of(moment: Moment) -> time.Date { settings.Given<Zone>.get().to_local(moment).date }

// When the machine's clock is set back by up to this much, `tx.now` stands still.
const max_standstill = 1m

// Returns the time to save with a change. It's the machine's, since that's all that a read can see,
// and an inbox has to have the day that a visit would get.
//
// The clock is read a little after `tx.now` was, and may have moved since. `State.rules` refuses a
// time that fails `is_now`, so it's held to that range: no later than `tx.now`, which is the usual
// answer, and no earlier than a standstill allows, in case the clock has only just been set back.
pub fn time_of_change(tx_now: Moment) -> Moment {
  min(max(Clock.now(), tx_now - max_standstill), tx_now)
}

// Returns whether a change whose `tx.now` is this could be made at that time and on that day.
pub fn is_now(tx_now: Moment, at: Moment, day: time.Date) -> Bool {
  tx_now - max_standstill <= at <= tx_now and day == day_of(at)
}
