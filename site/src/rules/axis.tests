import ./entry { with_stretch }
import ./samples { job, now, span }

test "an empty history gets eight years to draw in" {
  expect axis_for([], now).span == span("Jan 2020 to Dec 2027")
}

test "the axis reaches a planned end, but not an open one" {
  entries = [job("Degree", "Sep 2026 to Jun 2029"), job("Shop", "May 2010 to present")]
  axis = axis_for(entries, now)
  expect axis.span == span("Jan 2010 to Dec 2029") and axis.years().size == 20
  expect (axis.left(span("Jan 2015 to Dec 2016")), axis.width(span("Jan 2015 to Dec 2016")))
    == (25.0, 10.0)
  expect axis.right(entries[1].span) == 86.25
}

test "the axis stops where the calendar does" {
  expect axis_for([], now, extra_years: 500).span.first == 0
}

test "the axis reaches a skill that's planned within an ongoing job" {
  entry = with_stretch(job("Depot", "Jan 2021 to present"), "Rust", span("Jan 2029 to Jun 2029"))
  expect axis_for([entry], now).span == span("Jan 2020 to Dec 2029")
}
