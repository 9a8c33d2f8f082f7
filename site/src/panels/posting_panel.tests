import test_tabs { BrowserTab, css, open_tab }
import /site/src/rules/entry { with_stretch }
import /site/src/rules/samples { due_back, job, span, still_away, varied_analyst }
import /site/src/steps { asking_for, open_with, paste_and_find, start_posting }

with test_tabs

test "the example's posting is judged on paid, full-time months" {
  tab = open_tab("/")
  tab.click("Posting")
  expect tab.texts(css(".requirement strong")) == ["Met", "1 yr short", "3 mo short", "2 mo short"]
  expect tab.texts(css(".credit")) == [
    "5 yr 3 mo of the 5 yr asked for", "3 yr of the 4 yr asked for",
    "1 yr 9 mo of the 2 yr asked for", "10 mo of the 1 yr asked for",
  ]

  // Python has 36.4 months, so it needs another 15 at 80%.
  expect tab.texts(css(".prospect"))
    == ["If you carry on as you are, it's met from Jun 2028.", "Your hidden entries would meet it."]
  expect tab.texts(css(".draft-bar small")) == ["2 gaps · meets 2 of 4", "2 gaps · meets 1 of 4"]
}

test "a posting's terms change what counts" {
  tab = open_tab("/")
  tab.click("Posting")
  expect tab.is_visible("Counting this draft's paid work, in full-time equivalents.")
  tab.click("Count calendar months, whatever the hours")
  expect tab.texts(css(".requirement strong")) == ["Met", "4 mo short", "Met", "Met"]
  expect tab.is_visible("It's met if study and unpaid work count.")
  tab.click("Count study and unpaid work")
  expect tab.texts(css(".requirement strong")) == ["Met", "Met", "Met", "Met"]
  expect tab.is_visible("Counting all this draft's entries, in calendar months.")
}

test "a meter shows how much of a requirement is there, and stops when it's met" {
  tab = open_tab("/")
  tab.click("Posting")
  full = tab.bounding_boxes(css(".meter"))[0].width
  shares = tab.bounding_boxes(css(".meter > span")).map(box => box.width / full)
  for index, expected in [1.0, 36.0 / 48.0, 21.0 / 24.0, 10.0 / 12.0] {
    expect (shares[index] - expected).abs() < 0.01
  }
}

test "each posting keeps its own requirements" {
  tab = open_tab("/")
  start_posting(tab)
  tab.type("Length 1", "6")
  tab.click("Save")
  expect tab.texts(css(".credit")) == ["5 yr 7 mo of the 6 yr asked for"]
  tab.type("Posting to compare with", "Senior analyst, Tidewater")
  expect tab.texts(css(".requirement b")) == ["SQL", "Python or R", "Tableau", "Excel"]
}

test "a requirement that's only met by adding its skills together says so" {
  var entry = job("Analyst", "Jan 2020 to Jun 2022")
  entry = with_stretch(entry, "Python", span("Jan 2020 to Jun 2021"))
  tab = open_with([with_stretch(entry, "R", span("Jul 2021 to Jun 2022"))])
  start_posting(tab)
  paste_and_find(tab, "2 years of Python or R\n18 months of Python or R\n3 years of Python or R")
  tab.click("Save")
  expect tab.texts(css(".requirement :is(strong, p)")) == [
    "Met",
    "2 yr 6 mo of the 2 yr asked for",
    "Met only by adding these together. The longest alone is Python, 1 yr 6 mo.",
    "Met",
    "2 yr 6 mo of the 1 yr 6 mo asked for",
    "6 mo short",
    "2 yr 6 mo of the 3 yr asked for",
  ]
  expect tab.texts(css(".draft-bar small")) == ["1 gap · meets 2 of 3"]
}

fn verdicts(tab: BrowserTab) -> List<Text> { tab.texts(css(".requirement strong, .prospect")) }

test "leave meets no requirement, even in calendar months of any experience" {
  posting = asking_for([
    Requirement { skills: ["SQL"], months: 48 },
    Requirement { skills: ["SQL"], months: 60 },
    Requirement { skills: [], months: 72 },
  ])

  tab = open_with([varied_analyst], edits: [posting])
  tab.click("Posting")
  expect verdicts(tab) == ["3 mo short", "1 yr 3 mo short", "2 yr 3 mo short"]
  tab.click("Count calendar months, whatever the hours")
  expect verdicts(tab) == ["Met", "Met", "1 yr short"]
}

test "someone on leave is promised a month only if her return is planned" {
  is_planned = each(false, true)
  two_years = asking_for([Requirement { skills: ["SQL"], months: 24 }])
  tab = open_with([if is_planned { due_back } else { still_away }], edits: [two_years])
  tab.click("Posting")
  var expected: List<Text> = ["6 mo short"]
  if is_planned {
    expected.push("If you carry on as you are, it's met from Jun 2028.")
  }

  expect verdicts(tab) == expected
}
