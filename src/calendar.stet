// The list's one calendar, which says what day it is for every member.
import settings
import time
import tzdata
import zone { Zone }

pub fn zone_from_settings() -> Zone {
  settings.parsed("TIME_ZONE", tzdata.load, "a name such as Europe/Paris") else Zone.new_utc()
}

pub fn day_of(moment: Moment) -> time.Date { settings.Given<Zone>.get().to_local(moment).date }
