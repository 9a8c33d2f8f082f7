// Finds the gaps in a draft: those that a reader would see, and those that its wording covers.
import ./calendar { Month, Span }
import ./draft { DateStyle, Draft }
import ./entry { Entry }
import ./outline { Item, outline }

// The gaps between these spans, and from the last of them until now. The time before the first
// isn't a gap, and nor is the month that's still under way.
pub fn gaps_in(spans: [Span], now: Month) -> List<Span> {
  claim every month: Month {
    covers(result, month)
      == (month < now and not covers(spans, month) and any span in spans { span.first < month })
  }

  runs(now, month => is_gap(spans, month))
}

fn covers(spans: [Span], month: Int) -> Bool { spans.any(span => span.has(month)) }

fn is_gap(spans: [Span], month: Int) -> Bool {
  not covers(spans, month) and spans.any(span => span.first < month)
}

// The unbroken runs of months before `now` that pass a test.
fn runs(now: Month, passes: pure fn(Int) -> Bool) -> List<Span> {
  claim every month: Month { covers(result, month) == (month < now and passes(month)) }

  // One long gap is never reported as two short ones.
  claim every at in 1..result.size { result[at - 1].last + 1 < result[at].first }

  var found = List<Span>(), first: Month = 0
  for month in 0..=now {
    invariant every earlier: Month {
      covers(found, earlier) == (earlier < first and passes(earlier))
    }

    invariant first <= min(month, now) and (month <= now or first == now)
    invariant every earlier in first..min(month, now) { passes(earlier) }

    if month < now and passes(month) { continue }
    if first < month { found.push(Span { first, last: month - 1 }) }
    first = min(month + 1, now)
  }

  found
}

// The time that a reader takes a heading to fill, going by the dates that are written for it.
fn apparent_spans(item: Item, style: DateStyle) -> List<Span> {
  claim every entry in item.entries {
    any span in result { span.contains(entry.span) }
  }

  lists_dates = item.group is some(group) and group.lists_dates
  spans = if lists_dates { item.entries.map(entry => entry.span) } else { [item.span] }
  if style == :years { spans.map(span => span.whole_years()) } else { spans }
}

fn written_spans(shown: [Entry], draft: Draft) -> List<Span> {
  claim every entry in shown {
    any span in result { span.contains(entry.span) }
  }

  outline(shown, draft).flat_map(item => apparent_spans(item, draft.date_style))
}

pub data Reading {
  // The gaps that a reader sees.
  gaps: List<Span>,
  // The months that only look filled, because of a group's heading or of dates without months.
  masked: List<Span>,
}

pub fn read(history: [Entry], draft: Draft, now: Month) -> Reading {
  // A month in which a shown entry ran is never called a gap, or said to only look filled.
  claim every entry in draft.shown(history) {
    every month: Month {
      if entry.span.has(month) {
        not covers(result.gaps, month) and not covers(result.masked, month)
      }
    }
  }

  // No grouping or style of dates keeps an idle month from being reported, as one or the other.
  claim every month in 0..now {
    if is_gap(draft.shown(history).map(entry => entry.span), month) {
      covers(result.gaps, month) != covers(result.masked, month)
    }
  }

  shown = draft.shown(history)
  actual = shown.map(entry => entry.span)
  apparent = written_spans(shown, draft)

  Reading {
    gaps: gaps_in(apparent, now),
    masked: runs(now, month => is_gap(actual, month) and covers(apparent, month)),
  }
}

// The hidden entries that ran during a gap, and so would shorten it if they were shown.
pub fn hidden_during(gap: Span, history: [Entry], draft: Draft) -> List<Entry> {
  history.filter(entry => draft.hides(entry.id) and entry.span.overlap(gap) is not none)
}
