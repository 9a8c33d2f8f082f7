// The month that it is where the person lives.
import locale
import /site/src/rules/calendar { Month, month_of }

pub var month = this_month()

fn this_month() -> Month {
  date = locale.local_date(Clock.now()) else panic("the device has no time zone")
  month_of(date.year, date.month) else panic("the device's clock is outside the calendar")
}

// A tab may be left open over the end of a month.
task keep_up {
  loop {
    await sleep(10m)
    @month = this_month()
  }
}
