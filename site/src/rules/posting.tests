import ./samples { job, month }

const now = month("Jan 2027")
const posting = Posting { id: "p", title: "Analyst" }
const a_year = Requirement { skills: ["SQL"], months: 12 }

test "a hundredth of a month short isn't enough" {
  eleven = job("Analyst", "Jan 2020 to Nov 2020", skills: ["SQL"])
  nearly = [eleven, job("December", "Dec 2020", load: 99, skills: ["SQL"])]
  expect posting.judge(a_year, nearly, now) == Verdict { credited: 11, missing: 1 }
  exactly = [eleven, job("December", "Dec 2020", skills: ["SQL"])]
  expect posting.judge(a_year, exactly, now) == Verdict { credited: 12, missing: 0 }
}

test "a posting can take part-time months at face value" {
  entries = [job("Mornings", "Jan 2020 to Dec 2020", load: 50, skills: ["SQL"])]
  expect posting.judge(a_year, entries, now).missing == 6
  expect Posting { ..posting, basis: :calendar }.judge(a_year, entries, now).is_met()
}

test "unpaid entries count only if the posting says so" {
  entries = [job("Degree", "Jan 2020 to Dec 2020", skills: ["SQL"], kind: :study)]
  expect posting.judge(a_year, entries, now).credited == 0
  expect Posting { ..posting, counts_unpaid: true }.judge(a_year, entries, now).is_met()
}

test "two skills in the same months don't add up to a choice of either" {
  entries = [job("Analyst", "Jan 2020 to Jun 2020", skills: ["SQL", "R"])]
  expect posting.judge(Requirement { skills: ["SQL", "R"], months: 12 }, entries, now).credited == 6
}

test "an ongoing entry meets a requirement once its last needed month is over" {
  ongoing = [job("Mornings", "Jul 2026 to present", load: 50, skills: ["SQL"])]
  expect posting.met_from(a_year, ongoing, now) == month("Jul 2028")
  ended = [job("Mornings", "Jul 2026 to May 2028", load: 50, skills: ["SQL"])]
  expect posting.met_from(a_year, ended, now) is none
}
