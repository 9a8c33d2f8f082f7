// Where months fall along the timeline. Positions are percentages of its width.
import ./calendar { Month, Span, year_of }
import ./entry { Entry }

const least_years = 8

pub data Axis { span: Span, now: Month }

// Whole years, with room for every entry and for this month, and `extra_years` more before them.
pub fn axis_for(entries: [Entry], now: Month, extra_years: Size = 0) -> Axis {
  // Both ends of every bar are on it, whether that's an entry's or a skill's.
  claim result.span.has(now)
  claim every entry in entries {
    has_room(result.span, entry.span)
      and every stretch in entry.stretches { has_room(result.span, stretch.span) }
  }

  // An ongoing entry may have a skill that's planned for later.
  bars = entries.flat_map(entry => [entry.span] + entry.stretches.map(stretch => stretch.span))
  var first: Int = now - (least_years - 1) * 12, last = now
  for at, bar in bars {
    invariant now <= last
    invariant every done in bars[..at] { first <= done.first and last_drawn(done, now) <= last }

    first = min(first, bar.first)
    last = max(last, last_drawn(bar, now))
  }

  span = Span { first: (first - extra_years * 12).clamp(0, now), last }
  Axis { span: span.whole_years(), now }
}

spec fn has_room(axis: Span, bar: Span) -> Bool {
  axis.has(bar.first) and (bar.is_ongoing() or axis.has(bar.last))
}

// An ongoing span is drawn as far as this month.
pub fn last_drawn(span: Span, now: Month) -> Month {
  if span.is_ongoing() { max(span.first, now) } else { span.last }
}

pub fn Axis.years(self) -> List<Int> {
  List.filled_by(@span.months() / 12, index => year_of(@span.first) + index)
}

// Where a month begins.
pub fn Axis.at(self, month: Int) -> F64 { F64(month - @span.first) * 100.0 / F64(@span.months()) }

// The month, with its fraction, that lies this share of the way along.
pub fn Axis.month_at(self, share: F64) -> F64 { F64(@span.first) + share * F64(@span.months()) }

pub fn Axis.left(self, span: Span) -> F64 { @at(span.first) }
pub fn Axis.right(self, span: Span) -> F64 { @at(last_drawn(span, @now) + 1) }
pub fn Axis.width(self, span: Span) -> F64 { @right(span) - @left(span) }
