// The date on this device. A page may be left open overnight, so don't keep a copy of it.
import locale
import time

pub var date = read_clock()

// One sleep until midnight would end late if the device slept, or its clock or zone was changed.
task follow_clock {
  loop {
    await sleep(10s)
    @date = read_clock()
  }
}

fn read_clock() -> time.Date { locale.local_date(Clock.now()) else time.date(Clock.now()) }
