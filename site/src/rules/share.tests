fn from_hours(typed: Str) -> Load? {
  share = read_share(typed)
  expect share is not :percentage(_)
  share.load()
}

test from_hours {
  "20 h"                                  => 50
  "30 of 37.5 hours"                      => 80
  "25 of 35 h"                            => 71
  "11.6 h"                                => 29
  "40 h"                                  => 100
  "37.5 of 37.5 h"                        => 100
  "0 h"                                   => 0
  "0 of 0.01 h"                           => 0
  ".5 h"                                  => 1
  "84 of 168.00 h"                        => 50
  "30  OF  37.5H"                         => 80

  // A contract's text may be pasted with no-break spaces.
  "\u{a0}30\u{a0}of\u{a0}40\u{a0}h\u{a0}" => 75
}

test "hours are rounded down, and stop at full time" {
  for (typed, load) in [("25 h", 62), ("39.99 h", 99), ("20 of 30 h", 66), ("0.4 h", 1)] {
    expect from_hours(typed) == load
  }

  expect read_share("0.39 h") == :too_few_hours
  for typed in ["40.01 h", "45 h", "168 h", "168 of 0.01 h"] { expect from_hours(typed) == 100 }
}

test "anything else is refused" {
  typed = each(
    "",
    "h",
    "-5 h",
    "169 h",
    "20.125 h",
    "20 of 0 h",
    "20 of 169 h",
    "20 of 40",
    "20 days",
    "50% h",
    "101",
    "62.5",
    "168.01 h",
    "20 of 168.01 h",
    "0 of 0 h",
    "-0 h",
    "+20 h",
    "1e1 h",
    "20.500 h",
    "20 of 37.500 h",
    "37,5 h",
    ". h",
    "1.2.3 h",
    "2 0 h",
    "20 of h",
    "of 40 h",
    "20 h of 40 h",
    "20 of 30 of 40 h",
    "20 hs",
    "20 h h",
    "20 h%",
    "99999999999999999999 h",
  )

  expect read_share(typed) == :unreadable
}

test "a whole number up to 100 is that percentage, however it's written" {
  for load in 0..=100 {
    for typed in ["{load}", "{load}%", " {load} % ", "%{load}", "+{load}", "0{load}"] {
      expect read_share(typed) == :percentage(load)
    }
  }
}

type Typed = Int where 0 <= it <= 17_000
type Unit = h | hr | hrs | hour | hours

// As short as it can be, as in "37.5".
fn written(hundredths: Typed) -> Text {
  (whole, part) = (hundredths / 100, hundredths % 100)
  if part == 0 { return "{whole}" }
  if part % 10 == 0 { "{whole}.{part / 10}" } else { "{whole}.{part.zero_pad(2)}" }
}

// Counts up to the most that the hours cover.
fn plain_percentage(worked: Typed, week: Typed) -> Int? {
  if worked > 16_800 or week > 16_800 or week == 0 { return none }
  if 0 < worked * 100 < week { return none }
  List.filled_by(100, at => at + 1).count(percent => percent * week <= worked * 100)
}

test "every number of hours in a usual week agrees with a plain model" {
  for worked in 0..=17_000 {
    expect from_hours("{written(worked)} h") == plain_percentage(worked, 4000)
  }
}

test "any hours of any week agree with the model, however the unit is written" (
  worked: Typed,
  week: Typed,
  unit: Unit,
  has_space: Bool,
  has_capitals: Bool,
) {
  typed = "{written(worked)} of {written(week)}{if has_space { " " } else { "" }}{unit.name}"
  expect from_hours(if has_capitals { typed.upper_ascii() } else { typed })
    == plain_percentage(worked, week)
}
