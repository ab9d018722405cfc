// The date where the employer is, which decides when a deadline has passed.
import error
import settings
import time { Date }
import tzdata
import zone { Zone }

pub fn zone_from_settings() -> Zone {
  given = settings.parsed("TIME_ZONE", name => tzdata.load(name), "a zone such as Australia/Perth")
  given else tzdata.load("Australia/Sydney") else panic("tzdata has Sydney")
}

pub fn date() -> Date { settings.Given<Zone>.get().to_local(Clock.now()).date }

pub fn check_has_happened(day: Date) {
  if day > date() {
    fail error.new(422, "That day hasn't come yet.", code: "future_day")
  }
}
