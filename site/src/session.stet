// The plan that's open, and its forecast.
import locale
import storage
import time
import ./examples
import ./rules/forecast { Forecast }

pub var today = locale.local_date(Clock.now()) else time.date(Clock.now())
live saved = storage.slot("plan", examples.two_dams(@today))

pub live plan = @saved.value
pub live outcome = Forecast(@plan)
