// What gaps are, in the words that gaps.stet's claims use. None of this is built, and it's kept
// apart from that code so that one slip can't change both.
import ./calendar { Month, Span }
import ./draft { DateStyle, Draft }
import ./entry { Entry }
import ./gaps { covers, read }
import ./outline { Item }

// A finished month in which nothing was worked, though some entry had begun.
pub spec fn is_idle(shown: [Entry], month: Int, now: Month) -> Bool {
  month < now
    and (every entry in shown { not entry.span.has(month) or entry.load_in(month) == 0 })
    and any entry in shown { entry.span.first <= month }
}

pub spec fn is_away(entry: Entry, month: Int) -> Bool {
  entry.span.has(month) and entry.load_in(month) == 0
}

// Whether a month lies between the start of one span and the end of another, as they're written.
spec fn is_between(from: Span, to: Span, month: Int, style: DateStyle) -> Bool {
  match style {
    :months => from.first <= month <= to.last
    :years => from.first / 12 <= month / 12 <= to.last / 12
  }
}

// A month looks filled if it's within an entry's dates as they're written, or between two entries
// whose group gives only one pair of dates.
pub spec fn looks_filled(shown: [Entry], draft: Draft, month: Int) -> Bool {
  any from in shown {
    any to in shown {
      is_between(from.span, to.span, month, draft.date_style)
        and (from == to
          or draft.are_grouped(from.id, to.id) and draft.heading_of(from.id)?.lists_dates == false)
    }
  }
}

pub spec fn seems_to_fill(item: Item, style: DateStyle, month: Int) -> Bool {
  if item.group?.lists_dates == true {
    any entry in item.entries { is_between(entry.span, entry.span, month, style) }
  } else {
    is_between(item.span, item.span, month, style)
  }
}

// They're in order, and one long run is never given as two short ones.
pub spec fn are_apart(spans: [Span]) -> Bool {
  every at in 1..spans.size { spans[at - 1].last + 1 < spans[at].first }
}

// The rest of this file guards the definitions above. Each claim follows from the exact ones of
// `read`, but is worded without `is_idle` or `looks_filled`. So it fails if those two say the wrong
// thing, even where the code agrees with them.

// A month in which a shown entry ran is never called a gap, even if it was leave. One that was
// worked is never said to only look filled.
pub proof fn work_is_never_reported(history: [Entry], draft: Draft, now: Month) {
  spec reading = read(history, draft, now)
  claim every entry in draft.shown(history) {
    every month: Month {
      if entry.span.has(month) {
        not covers(reading.gaps, month)
          and (entry.load_in(month) == 0 or not covers(reading.only_look_filled, month))
      }
    }
  }
}

// Leave that's over never passes for work, unless another shown entry was worked then.
pub proof fn leave_never_passes_for_work(history: [Entry], draft: Draft, now: Month) {
  spec reading = read(history, draft, now)
  claim every month in 0..now {
    if any entry in draft.shown(history) { is_away(entry, month) } {
      covers(reading.only_look_filled, month)
        or any entry in draft.shown(history) { entry.uses([], month) }
    }
  }
}

// No grouping or style of dates keeps a month that's outside every shown entry, and after the
// first, from being reported as one or the other.
pub proof fn time_between_entries_is_always_reported(history: [Entry], draft: Draft, now: Month) {
  spec reading = read(history, draft, now)
  claim every month in 0..now {
    if (every entry in draft.shown(history) { not entry.span.has(month) })
        and any entry in draft.shown(history) { entry.span.first < month } {
      covers(reading.gaps, month) != covers(reading.only_look_filled, month)
    }
  }
}

// In a draft that writes every entry's own months, nothing but leave only looks filled.
pub proof fn full_dates_cover_nothing_but_leave(history: [Entry], draft: Draft, now: Month) {
  spec reading = read(history, draft, now)
  claim if draft.date_style == :months and every group in draft.groups { group.lists_dates } {
    every month: Month {
      not covers(reading.only_look_filled, month)
        or any entry in draft.shown(history) { is_away(entry, month) }
    }
  }
}
