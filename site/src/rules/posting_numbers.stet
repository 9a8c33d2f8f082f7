// Reads one of a posting's words as a number, or as a range such as "3-5".

// These read as a hyphen does. They stay as they're written, since a skill's name may have one.
const long_dashes: List<Text> = ["–", "—"]
pub const dashes: List<Text> = ["-"] + long_dashes

pub fn is_number(word: Str) -> Bool {
  word.replace("+", "").to_float() is not none or spelled_number(word) is not none
}

// "3-5", "3+" and "three" all ask for at least 3.
pub fn lower_end(word: Str) -> Text {
  // A hyphen may be within a number, as in "twenty-four", but a long dash never is.
  var low = word
  for dash in long_dashes { low = low.cut_text(dash).0 }
  least = low.replace("+", "").cut('-').0
  if (spelled_number(low) else spelled_number(least)) is some(number) { "{number}" } else { least }
}

// The "5" of "3-5". Any other word is its own upper end.
pub fn upper_end(word: Str) -> Text {
  if spelled_number(word) is not none { word } else { cut_at_dash(word).1 else word }
}

pub fn is_less(low: Str, high: Str) -> Bool {
  lower_end(low).to_float() is some(from) and lower_end(high).to_float() is some(to) and from < to
}

pub fn cut_at_dash(word: Str) -> (Text, Text?) {
  var hyphenated = Text(word)
  for dash in long_dashes { hyphenated = hyphenated.replace(dash, "-") }
  (before, after) = hyphenated.cut('-')
  (before, after.map(rest => Text(rest)))
}

const ones = "one two three four five six seven eight nine".words().list()

const teens =
  "ten eleven twelve thirteen fourteen fifteen sixteen seventeen eighteen nineteen".words().list()

const tens = "twenty thirty forty fifty sixty seventy eighty ninety".words().list()

// Reads "three", "twelve+" or "twenty-four".
pub fn spelled_number(word: Str) -> Int? {
  name = (word.strip_suffix("+") else word).lower_ascii()
  if ones.find(name) is some(at) { return at + 1 }
  if teens.find(name) is some(at) { return at + 10 }
  (ten, rest) = name.cut('-')
  whole_tens = (try tens.find(ten) + 2) * 10
  if rest is some(one) { whole_tens + try ones.find(one) + 1 } else { whole_tens }
}
