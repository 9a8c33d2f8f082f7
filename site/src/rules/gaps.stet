// Finds the gaps in a draft: those that a reader would see, and those that its wording covers.
import ./calendar { Month, Span }
import ./draft { DateStyle, Draft }
import ./entry { Entry, on_leave }
import ./outline { Item, outline }

// The gaps between these spans, and from the last of them until now. The time before the first
// isn't a gap, and nor is the month that's still under way.
fn gaps_in(spans: [Span], now: Month) -> List<Span> {
  claim every month: Month {
    covers(result, month)
      == (month < now and not covers(spans, month) and any span in spans { span.first < month })
  }

  claim are_apart(result)

  runs(now, month => is_gap(spans, month))
}

fn covers(spans: [Span], month: Int) -> Bool { spans.any(span => span.has(month)) }

fn is_gap(spans: [Span], month: Int) -> Bool {
  not covers(spans, month) and spans.any(span => span.first < month)
}

fn is_unworked(shown: [Entry], month: Int) -> Bool {
  shown.any(entry => entry.span.first <= month) and not shown.any(entry => entry.uses([], month))
}

// They're in order, and one long run is never given as two short ones.
spec fn are_apart(spans: [Span]) -> Bool {
  every at in 1..spans.size { spans[at - 1].last + 1 < spans[at].first }
}

// The unbroken runs of months before `now` that pass a test.
fn runs(now: Month, passes: pure fn(Int) -> Bool) -> List<Span> {
  claim every month: Month { covers(result, month) == (month < now and passes(month)) }

  claim are_apart(result)

  var found = List<Span>(), first: Month = 0
  for month in 0..=now {
    invariant every earlier: Month {
      covers(found, earlier) == (earlier < first and passes(earlier))
    }

    invariant first <= min(month, now) and (month <= now or first == now)
    invariant every earlier in first..min(month, now) { passes(earlier) }

    if month < now and passes(month) { continue }
    if first < month { found.push(Span { first, last: month - 1 }) }
    first = min(month + 1, now)
  }

  found
}

// A finished month in which nothing was worked, though some entry had begun.
spec fn is_idle(shown: [Entry], month: Int, now: Month) -> Bool {
  month < now
    and (every entry in shown { not entry.span.has(month) or entry.load_in(month) == 0 })
    and any entry in shown { entry.span.first <= month }
}

spec fn is_away(entry: Entry, month: Int) -> Bool {
  entry.span.has(month) and entry.load_in(month) == 0
}

// Whether a month lies between the start of one span and the end of another, as they're written.
spec fn is_between(from: Span, to: Span, month: Int, style: DateStyle) -> Bool {
  match style {
    :months => from.first <= month <= to.last
    :years => from.first / 12 <= month / 12 <= to.last / 12
  }
}

// A month looks filled if it's within an entry's dates as they're written, or between two entries
// whose group gives only one pair of dates.
spec fn looks_filled(shown: [Entry], draft: Draft, month: Int) -> Bool {
  any from in shown {
    any to in shown {
      is_between(from.span, to.span, month, draft.date_style)
        and (from == to
          or draft.are_grouped(from.id, to.id) and draft.heading_of(from.id)?.lists_dates == false)
    }
  }
}

// The time that a reader takes a heading to fill, going by the dates that are written for it.
fn apparent_spans(item: Item, style: DateStyle) -> List<Span> {
  claim every entry in item.entries {
    any span in result { span.contains(entry.span) }
  }

  claim every month: Month { covers(result, month) == seems_to_fill(item, style, month) }
  claim every span in result {
    any entry in item.entries { span.contains(entry.span) }
  }

  lists_dates = item.group is some(group) and group.lists_dates
  spans = if lists_dates { item.entries.map(entry => entry.span) } else { [item.span] }
  if style == :years { spans.map(span => span.whole_years()) } else { spans }
}

spec fn seems_to_fill(item: Item, style: DateStyle, month: Int) -> Bool {
  if item.group?.lists_dates == true {
    any entry in item.entries { is_between(entry.span, entry.span, month, style) }
  } else {
    is_between(item.span, item.span, month, style)
  }
}

fn written_spans(shown: [Entry], draft: Draft) -> List<Span> {
  claim every entry in shown {
    any span in result { span.contains(entry.span) }
  }

  claim every span in result {
    any entry in shown { span.contains(entry.span) }
  }

  claim every month: Month { covers(result, month) == looks_filled(shown, draft, month) }

  items = outline(shown, draft)
  prove every month: Month {
    looks_filled(shown, draft, month)
      == any item in items { seems_to_fill(item, draft.date_style, month) }
  } by {
    headings_fill_as_their_entries_do(items, shown, draft, month)
  }

  spans_of_headings(items, draft.date_style)
}

fn spans_of_headings(items: [Item], style: DateStyle) -> List<Span> {
  claim every item in items {
    every entry in item.entries {
      any span in result { span.contains(entry.span) }
    }
  }

  claim every span in result {
    any item in items {
      any entry in item.entries { span.contains(entry.span) }
    }
  }

  claim every month: Month {
    covers(result, month) == any item in items { seems_to_fill(item, style, month) }
  }

  items.flat_map(item => apparent_spans(item, style))
}

proof fn headings_fill_as_their_entries_do(
  items: [Item],
  shown: [Entry],
  draft: Draft,
  month: Int,
) {
  require every item in items { item.follows(draft, shown) }
  require every entry in shown {
    any item in items { item.entries.has(entry) }
  }

  claim looks_filled(shown, draft, month)
    == any item in items { seems_to_fill(item, draft.date_style, month) }
}

pub data Reading {
  // The gaps that a reader sees.
  gaps: List<Span>,
  // The months that only look filled, because of leave, a group's heading or dates without months.
  masked: List<Span>,
}

pub fn read(history: [Entry], draft: Draft, now: Month) -> Reading {
  // A month in which a shown entry ran is never called a gap, even if it was leave. One that was
  // worked is never said to only look filled.
  claim every entry in draft.shown(history) {
    every month: Month {
      if entry.span.has(month) {
        not covers(result.gaps, month)
          and (entry.load_in(month) == 0 or not covers(result.masked, month))
      }
    }
  }

  // Leave that's over never passes for work, unless another shown entry was worked then.
  claim every month in 0..now {
    if any entry in draft.shown(history) { is_away(entry, month) } {
      covers(result.masked, month) or any entry in draft.shown(history) { entry.uses([], month) }
    }
  }

  // No grouping or style of dates keeps an idle month from being reported, as one or the other.
  claim every month in 0..now {
    if is_gap(draft.shown(history).map(entry => entry.span), month) {
      covers(result.gaps, month) != covers(result.masked, month)
    }
  }

  // Which of the two it is depends on just what a reader can see. No other month is reported, so
  // none before the first shown entry is, and none that isn't over.
  claim every month: Month {
    covers(result.gaps, month)
      == (is_idle(draft.shown(history), month, now)
        and not looks_filled(draft.shown(history), draft, month))
  }

  claim every month: Month {
    covers(result.masked, month)
      == (is_idle(draft.shown(history), month, now)
        and looks_filled(draft.shown(history), draft, month))
  }

  // In a draft that writes every entry's own months, nothing but leave only looks filled.
  claim if draft.date_style == :months and every group in draft.groups { group.lists_dates } {
    every month: Month {
      not covers(result.masked, month)
        or any entry in draft.shown(history) { is_away(entry, month) }
    }
  }

  claim are_apart(result.gaps) and are_apart(result.masked)

  shown = draft.shown(history)
  apparent = written_spans(shown, draft)

  Reading {
    gaps: gaps_in(apparent, now),
    masked: runs(now, month => is_unworked(shown, month) and covers(apparent, month)),
  }
}

// The hidden entries that ran during a gap, and so would shorten it if they were shown.
pub fn hidden_during(gap: Span, history: [Entry], draft: Draft) -> List<Entry> {
  claim every entry: Entry {
    result.has(entry)
      == (history.has(entry)
        and draft.hidden.has(entry.id)
        and entry.span.first <= gap.last
        and gap.first <= entry.span.last)
  }

  history.filter(entry => draft.hides(entry.id) and entry.span.overlap(gap) is not none)
}

// The shown entries that were on leave in any month of a run.
pub fn on_leave_during(run: Span, history: [Entry], draft: Draft) -> List<Entry> {
  claim every entry: Entry {
    result.has(entry)
      == (history.has(entry)
        and not draft.hidden.has(entry.id)
        and any month in run.first..=run.last { is_away(entry, month) })
  }

  draft.shown(history).filter(entry => has_leave_in(run, entry))
}

fn has_leave_in(run: Span, entry: Entry) -> Bool {
  shared = run.overlap(entry.span) else return false
  for month in shared.first..=shared.last {
    if entry.load_in(month) == on_leave { return true }
  }

  false
}
