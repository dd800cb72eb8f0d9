// Today's date where the person is, which follows the clock if the page is left open overnight.
import locale
import ./rules/days { Day }

pub var today = read_today()

fn read_today() -> Day {
  (locale.local_date(Clock.now())
    else panic("the clock is within the years 0 to 9999")).day_number()
}

task follow_the_clock {
  loop {
    await sleep(30s)
    @today = read_today()
  }
}

// A phone stops its timers while it sleeps.
task catch_up_on_waking {
  loop {
    await Window.wait_for(["visibilitychange", "focus"])
    @today = read_today()
  }
}
