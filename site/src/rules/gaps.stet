// Finds the gaps in a draft: those that a reader would see, and the months that only look filled.
import ./calendar { Month, Span }
import ./draft { DateStyle, Draft }
import ./entry { Entry, on_leave }
import ./gaps_spec { are_apart, is_away, is_idle, looks_filled, seems_to_fill }
import ./outline { Item, outline }

// The gaps between the spans that a draft writes, and from the last of them until now. The time
// before the first isn't a gap, and nor is the month that's still under way.
fn gaps_in(spans: [Span], now: Month) -> List<Span> {
  claim every month: Month {
    covers(result, month)
      == (month < now and not covers(spans, month) and any span in spans { span.first < month })
  }

  claim are_apart(result)

  runs(now, month => not covers(spans, month) and spans.any(span => span.first < month))
}

pub fn covers(spans: [Span], month: Int) -> Bool { spans.any(span => span.has(month)) }

fn is_unworked(shown: [Entry], month: Int) -> Bool {
  shown.any(entry => entry.span.first <= month) and not shown.any(entry => entry.uses([], month))
}

// The unbroken runs of months before `now` that pass a test.
fn runs(now: Month, passes: pure fn(Int) -> Bool) -> List<Span> {
  claim every month: Month { covers(result, month) == (month < now and passes(month)) }

  claim are_apart(result)

  var found = List<Span>(), first: Month = 0
  for month in 0..=now {
    invariant every earlier: Month {
      covers(found, earlier) == (earlier < first and passes(earlier))
    }

    invariant first <= min(month, now) and (month <= now or first == now)
    invariant every earlier in first..min(month, now) { passes(earlier) }

    if month < now and passes(month) { continue }
    if first < month { found.push(Span { first, last: month - 1 }) }
    first = min(month + 1, now)
  }

  found
}

// The time that a reader takes a heading to fill, going by the dates that are written for it.
fn apparent_spans(item: Item, style: DateStyle) -> List<Span> {
  claim every entry in item.entries {
    any span in result { span.contains(entry.span) }
  }

  claim every month: Month { covers(result, month) == seems_to_fill(item, style, month) }
  claim every span in result {
    any entry in item.entries { span.contains(entry.span) }
  }

  lists_dates = item.group is some(group) and group.lists_dates
  spans = if lists_dates { item.entries.map(entry => entry.span) } else { [item.span] }
  if style == :years { spans.map(span => span.whole_years()) } else { spans }
}

fn written_spans(shown: [Entry], draft: Draft) -> List<Span> {
  claim every entry in shown {
    any span in result { span.contains(entry.span) }
  }

  claim every span in result {
    any entry in shown { span.contains(entry.span) }
  }

  claim every month: Month { covers(result, month) == looks_filled(shown, draft, month) }

  items = outline(shown, draft)
  prove every month: Month {
    looks_filled(shown, draft, month)
      == any item in items { seems_to_fill(item, draft.date_style, month) }
  } by {
    headings_fill_as_their_entries_do(items, shown, draft, month)
  }

  spans_of_headings(items, draft.date_style)
}

fn spans_of_headings(items: [Item], style: DateStyle) -> List<Span> {
  claim every item in items {
    every entry in item.entries {
      any span in result { span.contains(entry.span) }
    }
  }

  claim every span in result {
    any item in items {
      any entry in item.entries { span.contains(entry.span) }
    }
  }

  claim every month: Month {
    covers(result, month) == any item in items { seems_to_fill(item, style, month) }
  }

  items.flat_map(item => apparent_spans(item, style))
}

proof fn headings_fill_as_their_entries_do(
  items: [Item],
  shown: [Entry],
  draft: Draft,
  month: Int,
) {
  require every item in items { item.follows(draft, shown) }
  require every entry in shown {
    any item in items { item.entries.has(entry) }
  }

  claim looks_filled(shown, draft, month)
    == any item in items { seems_to_fill(item, draft.date_style, month) }
}

pub data Reading {
  // The gaps that a reader sees.
  gaps: List<Span>,
  // The idle months that written dates cover, through leave, a heading or dates without months.
  only_look_filled: List<Span>,
}

pub fn read(history: [Entry], draft: Draft, now: Month) -> Reading {
  // Each idle month is one or the other, going by just what a reader can see. No other month is
  // reported, so none before the first shown entry is, and none that isn't over.
  claim every month: Month {
    covers(result.gaps, month)
      == (is_idle(draft.shown(history), month, now)
        and not looks_filled(draft.shown(history), draft, month))
  }

  claim every month: Month {
    covers(result.only_look_filled, month)
      == (is_idle(draft.shown(history), month, now)
        and looks_filled(draft.shown(history), draft, month))
  }

  claim are_apart(result.gaps) and are_apart(result.only_look_filled)

  shown = draft.shown(history)
  apparent = written_spans(shown, draft)

  Reading {
    gaps: gaps_in(apparent, now),
    only_look_filled: runs(now, month => is_unworked(shown, month) and covers(apparent, month)),
  }
}

// The hidden entries that ran during a gap, and so would shorten it if they were shown.
pub fn hidden_during(gap: Span, history: [Entry], draft: Draft) -> List<Entry> {
  claim every entry: Entry {
    result.has(entry)
      == (history.has(entry)
        and draft.hidden.has(entry.id)
        and entry.span.first <= gap.last
        and gap.first <= entry.span.last)
  }

  history.filter(entry => draft.hides(entry.id) and entry.span.overlap(gap) is not none)
}

// The shown entries that were on leave in any month of a run.
pub fn on_leave_during(run: Span, history: [Entry], draft: Draft) -> List<Entry> {
  claim every entry: Entry {
    result.has(entry)
      == (history.has(entry)
        and not draft.hidden.has(entry.id)
        and any month in run.first..=run.last { is_away(entry, month) })
  }

  draft.shown(history).filter(entry => has_leave_in(run, entry))
}

fn has_leave_in(run: Span, entry: Entry) -> Bool {
  shared = run.overlap(entry.span) else return false
  for month in shared.first..=shared.last {
    if entry.load_in(month) == on_leave { return true }
  }

  false
}
