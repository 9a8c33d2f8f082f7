test "every month reads back as it's written" {
  for month in 0..=open_end { expect read_month(month_text(month)) == month }
}

test "a month can be typed in the usual ways" {
  typed = each("Sep 2019", " september  2019 ", "Sept. 2019", "9/2019", "2019-09", "2019 sep")
  expect read_month(typed) == month_of(2019, 9)
}

test "a month is never guessed" {
  for typed in [
    "", "2019", "Ju 2019", "13/2019", "0/2019", "Mar 19", "Mar 1949", "Jan 2100", "1/2/2019",
  ] {
    expect read_month(typed) is none
  }
}

test "a span counts its first month and its last" {
  span = Span { first: 830, last: 841 }
  expect span.text() == "Mar 2019 – Feb 2020" and span.months() == 12
  expect span.years_text() == "2019 – 2020"
  expect span.whole_years().text() == "Jan 2019 – Dec 2020"
}

test "an ongoing span stays ongoing in whole years" {
  span = Span { first: 830, last: open_end }
  expect span.whole_years().text() == "Jan 2019 – Present"
  expect span.years_text() == "2019 – Present"
}

expect [0, 11, 12, 35].map(length_text) == ["0 mo", "11 mo", "1 yr", "2 yr 11 mo"]
