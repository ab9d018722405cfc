// Helpers for writing a test's values.
import time { Date }
import ../calendar { Day }

pub fn on(text: Str) -> Day { Date.read(text) else panic("that's a date") }
