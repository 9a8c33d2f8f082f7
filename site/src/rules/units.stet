// Turns a number of years or months into whole months, whether it was typed or pasted.

type Amount = Decimal(2)

// What a number and its unit come to exactly, in hundredths of a month.
pub spec fn hundredths_asked(amount: Str, unit: Str) -> Int? {
  hundredths = (try Amount.read(amount)).units
  match unit.lower_ascii() {
    "year" | "years" | "yr" | "yrs" => hundredths * 12
    "month" | "months" | "mo" | "mos" => hundredths
    else => none
  }
}

// Part of a month makes the requirement a month longer, since rounding it down would ease it.
pub fn count_months(amount: Str, unit: Str) -> Int? {
  // It's the fewest whole months that are at least what was asked for.
  claim if result is some(months) {
    hundredths_asked(amount, unit) is some(asked) and (months - 1) * 100 < asked <= months * 100
  }

  // A number with at most two decimals and a known unit is only refused if it's too large to count.
  claim if hundredths_asked(amount, unit) is some(asked) and 0 <= asked <= Int.max_value() {
    result is not none
  }

  hundredths = (try Amount.read(amount)).units
  (try hundredths.checked_mul(try unit_months(unit.lower_ascii()))).ceil_div(100)
}

pub table unit_months(unit: Str) -> Int? {
  "year" or "years" or "yr" or "yrs"   => 12
  "month" or "months" or "mo" or "mos" => 1
  else                                 => none
}
