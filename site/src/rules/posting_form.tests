import ./calendar { open_end }

test "every length reads back as it's written" {
  for months in 1..=open_end { expect read_length(length_text(months)) == months }
}

test "a length can be typed in the usual ways" {
  for typed in ["2.5", " 2.5 Years", "30 months", "30+ mo", "2 years 6 months"] {
    expect read_length(typed) == 30
  }

  for typed in ["", "0", "-1", "years", "3 weeks", "1000", "90000000000000000"] {
    expect read_length(typed) is none
  }
}

expect read_length("1.1 years") == 14
