// A share of full time as it's typed, which is a percentage or hours a week.
import unicode
import ./entry { Load, full_time, on_leave }

pub const usual_week = 40
pub const most_hours = 168

// Hours are counted in hundredths, so that 11.6 of 40 is exactly 29%.
type Hundredths = Int where 0 <= it <= most_hours * 100
type Hours = Decimal(2)

pub data Share { load: Load, is_from_hours: Bool }

pub fn read_share(typed: Str) -> Share? {
  // A whole number from 0 to 100, with or without "%", is that percentage, and nothing else is one.
  spec number = parsed_int(typed.replace("%", "").trim())
  claim every load: Load {
    (result == Share { load, is_from_hours: false }) == (number == Int(load))
  }

  // Hours never count for more than was worked. Up to full time, they lose less than 1%.
  claim if result is some(share) and share.is_from_hours {
    read_hours(typed) is some((worked, week))
      and share.load * week <= worked * 100
      and (share.load == 100 or worked * 100 < (share.load + 1) * week)
  }

  // Any hours of a week that's more than 0 are taken, if they're 0 or come to at least 1%.
  claim if read_hours(typed) is some((worked, week)) and week > 0 {
    result is not none or 0 < worked * 100 < week
  }

  claim if result?.load == on_leave { says_no_work(typed) }

  if read_percentage(typed) is some(load) { return Share { load, is_from_hours: false } }
  if is_too_few_hours(typed) { return none }
  (worked, week) = try read_hours(typed)
  Share { load: try load_of(worked, week), is_from_hours: true }
}

// Whether these are hours of work that rounding down would turn into leave.
pub fn is_too_few_hours(typed: Str) -> Bool {
  read_hours(typed) is some((worked, week)) and worked > 0 and load_of(worked, week) == on_leave
}

// Whether what's typed says that no work was done, as "0" and "0.00 h" do.
pub spec fn says_no_work(typed: Str) -> Bool {
  read_percentage(typed) == 0 or read_hours(typed) is some((0, _))
}

fn read_percentage(typed: Str) -> Load? { Load.of(try typed.replace("%", "").trim().to_int()) }

// Reads "20 h" or "30 of 37.5 hours", as the hours that were worked and those of a full week.
fn read_hours(typed: Str) -> (Hundredths, Hundredths)? {
  text = unicode.trim(typed).lower_ascii()
  (numbers, unit) = unicode.split_suffix_where(text, unicode.is_letter)
  if unit is not "h" | "hr" | "hrs" | "hour" | "hours" { return none }
  match unicode.words(numbers) {
    [worked] => (try hundredths_in(worked), usual_week * 100)
    [worked, "of", week] => (try hundredths_in(worked), try hundredths_in(week))
    else => none
  }
}

fn hundredths_in(number: Str) -> Hundredths? {
  // A Decimal would also take a sign, an exponent, and zeros after its two places.
  if not number.bytes.all(byte => byte.is_digit() or byte == '.') { return none }
  if number.cut('.').1 is some(decimals) and decimals.size > 2 { return none }
  Hundredths.of((try Hours.read(number)).units)
}

// Rounding up would credit time that wasn't worked.
fn load_of(worked: Hundredths, week: Hundredths) -> Load? {
  if week == 0 { return none }
  min(worked * full_time / week, full_time)
}
