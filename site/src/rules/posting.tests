import ./samples { job, month, now }

const posting = Posting { id: "p", title: "Analyst" }
const all = Draft { id: "d", name: "Everything" }
const a_year = Requirement { skills: ["SQL"], months: 12 }

test "a hundredth of a month short isn't enough" {
  eleven = job("Analyst", "Jan 2020 to Nov 2020", skills: ["SQL"])
  nearly = [eleven, job("December", "Dec 2020", load: 99, skills: ["SQL"])]
  expect posting.judge(a_year, nearly, all, now) == Verdict { credited: 11, missing: 1 }
  exactly = [eleven, job("December", "Dec 2020", skills: ["SQL"])]
  expect posting.judge(a_year, exactly, all, now) == Verdict { credited: 12, missing: 0 }
}

test "a posting can take part-time months at face value" {
  entries = [job("Mornings", "Jan 2020 to Dec 2020", load: 50, skills: ["SQL"])]
  expect posting.judge(a_year, entries, all, now).missing == 6
  expect Posting { ..posting, basis: :calendar }.judge(a_year, entries, all, now).is_met()
}

test "unpaid entries count only if the posting says so" {
  entries = [job("Degree", "Jan 2020 to Dec 2020", skills: ["SQL"], kind: :study)]
  expect posting.judge(a_year, entries, all, now).credited == 0
  expect Posting { ..posting, counts_unpaid: true }.judge(a_year, entries, all, now).is_met()
}

test "two skills in the same months don't add up to a choice of either" {
  entries = [job("Analyst", "Jan 2020 to Jun 2020", skills: ["SQL", "R"])]
  expect posting.judge(Requirement { skills: ["SQL", "R"], months: 12 }, entries, all, now).credited
    == 6
}

test "an ongoing entry meets a requirement once its last needed month is over" {
  ongoing = [job("Mornings", "Jul 2026 to present", load: 50, skills: ["SQL"])]
  expect posting.met_from(a_year, ongoing, all, now) == month("Jul 2028")
  ended = [job("Mornings", "Jul 2026 to May 2028", load: 50, skills: ["SQL"])]
  expect posting.met_from(a_year, ended, all, now) is none
}

test "neither a hidden job nor study counts, and each prospect changes only one thing" {
  history = [
    job("Shown", "Jan 2020 to Apr 2020", skills: ["SQL"]),
    job("Hidden", "Jan 2021 to Apr 2021", skills: ["SQL"]),
    job("Degree", "Jan 2022 to May 2022", skills: ["SQL"], kind: :study),
    job("Hidden still", "Mar 2027 to present", skills: ["SQL"]),
  ]

  draft = Draft { ..all, hidden: ["Hidden", "Hidden still"] }
  requirements = [4, 8, 9, 13].map(months => Requirement { skills: ["SQL"], months })
  expect posting.judge(a_year, history, draft, now).credited == 4
  expect Posting { ..posting, requirements }.count_met(history, draft, now) == 1
  expect requirements[1..].map(wanted => posting.prospects(wanted, history, draft, now)) == [
    Prospects { with_hidden: true, with_unpaid: true, met_from: none },
    Prospects { with_hidden: false, with_unpaid: true, met_from: none },
    Prospects { with_hidden: false, with_unpaid: false, met_from: none },
  ]
}

test "the last month that can be promised is December 2099" {
  history = [job("Late", "Dec 2098 to present", skills: ["SQL"])]
  expect posting.met_from(a_year, history, all, now) == month("Dec 2099")
  expect posting.met_from(Requirement { ..a_year, months: 13 }, history, all, now) is none
}

test "the longest skill alone is counted in whole months, and a tie goes to the first listed" {
  // Python has 6.3 months at full time, and R has 6.6 within 11 calendar months.
  history = [
    job("First", "Jan 2020 to Jul 2020", load: 90, skills: ["Python"]),
    job("Second", "Jan 2021 to Nov 2021", load: 60, skills: ["R"]),
  ]

  either = Requirement { skills: ["Go", "Python", "R"], months: 12 }
  expect posting.longest_alone(either, history, all, now) == Alone { skill: "Python", months: 6 }
  expect posting.longest_alone(Requirement { ..either, skills: ["R", "Python"] }, history, all, now)
    == Alone { skill: "R", months: 6 }
  expect Posting { ..posting, basis: :calendar }.longest_alone(either, history, all, now)
    == Alone { skill: "R", months: 11 }
  expect posting.longest_alone(Requirement { ..either, skills: [] }, history, all, now) is none
}
