// A share of full time as it's typed, which is a percentage or hours a week.
import unicode
import ./entry { Load, full_time, on_leave }

pub const usual_week = 40
pub const most_hours = 168

// Hours are counted in hundredths, so that 11.6 of 40 is exactly 29%.
type Hundredths = Int where 0 <= it <= most_hours * 100
type Hours = Decimal(2)

// What a field's text comes to. The last two are the reasons to refuse it.
pub type Share =
  | percentage(Load)
  | hours(Load)
  // Hours of work that rounding down would turn into leave.
  | too_few_hours
  | unreadable

pub fn Share.load(self) -> Load? {
  match self {
    :percentage(load) | :hours(load) => load
    :too_few_hours | :unreadable => none
  }
}

pub fn read_share(typed: Str) -> Share {
  // A whole number from 0 to 100, with or without "%", is that percentage, and nothing else is one.
  spec number = parsed_int(typed.replace("%", "").trim())
  claim every load: Load { (result == :percentage(load)) == (number == Int(load)) }

  // Hours never count for more than was worked. Up to full time, they lose less than 1%.
  claim if result is :hours(load) {
    read_hours(typed) is some((worked, week))
      and load * week <= worked * 100
      and (load == 100 or worked * 100 < (load + 1) * week)
  }

  // Any hours of a week that's more than 0 are taken, if they're 0 or come to at least 1%.
  claim if read_hours(typed) is some((worked, week)) and week > 0 {
    result.load() is not none or 0 < worked * 100 < week
  }

  // Nothing else is said to be under 1%.
  claim if result == :too_few_hours {
    read_hours(typed) is some((worked, week)) and 0 < worked * 100 < week
  }

  claim if result.load() == on_leave { says_no_work(typed) }

  if read_percentage(typed) is some(load) { return :percentage(load) }
  (worked, week) = read_hours(typed) else return :unreadable
  load = load_of(worked, week) else return :unreadable
  if worked > 0 and load == on_leave { :too_few_hours } else { :hours(load) }
}

// Whether what's typed says that no work was done, as "0" and "0.00 h" do.
pub spec fn says_no_work(typed: Str) -> Bool {
  read_percentage(typed) == 0 or read_hours(typed) is some((0, _))
}

fn read_percentage(typed: Str) -> Load? { Load.of(try typed.replace("%", "").trim().to_int()) }

// Reads "20 h" or "30 of 37.5 hours", as the hours that were worked and those of a full week.
fn read_hours(typed: Str) -> (Hundredths, Hundredths)? {
  text = unicode.trim(typed).lower_ascii()
  (numbers, unit) = unicode.split_suffix_where(text, unicode.is_letter)
  if unit is not "h" | "hr" | "hrs" | "hour" | "hours" { return none }
  match unicode.words(numbers) {
    [worked] => (try read_hundredths(worked), usual_week * 100)
    [worked, "of", week] => (try read_hundredths(worked), try read_hundredths(week))
    else => none
  }
}

fn read_hundredths(number: Str) -> Hundredths? {
  // A Decimal would also take a sign, an exponent, and zeros after its two places.
  if not number.bytes.all(byte => byte.is_digit() or byte == '.') { return none }
  if number.cut('.').1 is some(decimals) and decimals.size > 2 { return none }
  Hundredths.of((try Hours.read(number)).units)
}

// Rounding up would credit time that wasn't worked.
fn load_of(worked: Hundredths, week: Hundredths) -> Load? {
  if week == 0 { return none }
  min(worked * full_time / week, full_time)
}
