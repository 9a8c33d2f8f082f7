const known: List<Text> = ["SQL", "Python", "R", "C++", "Machine learning"]

fn found_in(text: Str) -> List<Text> {
  find_requirements(text, known).map(wanted => "{wanted.months} {wanted.subject()}")
}

test "a range or a minimum asks for its lower end" {
  amount = each("3+", "3 +", "3-5", "3–5", "3 to 5", "3 or more", "At least three", "three (3)")
  expect found_in("- {amount} years of hands-on experience with sql.") == ["36 SQL"]
}

test "'or' offers a choice, and 'and' asks for each" {
  expect found_in("2 years of Python, R, or Julia") == ["24 Python or R or Julia"]
  expect found_in("18 months with C++, SQL and machine learning")
    == ["18 C++", "18 SQL", "18 Machine learning"]
}

test "a skill that the history lacks is kept" {
  expect found_in("2 years’ experience with Python and Kubernetes")
    == ["24 Python", "24 Kubernetes"]
  expect found_in("1 year of NoSQL") == ["12 NoSQL"]
}

test "each length takes the words that go with it" {
  expect found_in("5+ years of professional experience, including 1.5 years writing SQL queries")
    == ["60 Any experience", "18 SQL"]
  expect found_in("Python (4+ years); R: 2 yrs") == ["48 Python", "24 R"]
}

test "other numbers are passed over" {
  expect found_in("Founded 20 years ago. 25 days of leave. You know SQL.").is_empty()
}

type Word = three | years | to | more | sql | comma | plus

test "no order of words upsets it" (words: List<Word>, noise: Text) {
  spellings = ["3", "years", "to", "or more", "SQL", ",", "+"]
  text = words.map(word => Text(spellings[Int(word)])).join(" ")
  expect find_requirements(text, known).all(wanted => wanted.months == 36)
  _ = find_requirements("{noise} 3 years {noise}", known)
}
