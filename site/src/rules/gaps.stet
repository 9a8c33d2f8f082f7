// Finds the gaps in a draft: those that a reader would see, and those that its wording covers.
import ./calendar { Month, Span }
import ./draft { DateStyle, Draft }
import ./entry { Entry }
import ./outline { Item, outline }

// The gaps between these spans, and from the last of them until now. The time before the first
// isn't a gap, and nor is the month that's still under way.
pub fn gaps_in(spans: [Span], now: Month) -> List<Span> {
  claim every month: Month {
    covers(result, month)
      == (month < now and not covers(spans, month) and any span in spans { span.first < month })
  }

  runs(now, month => is_gap(spans, month))
}

fn covers(spans: [Span], month: Int) -> Bool { spans.any(span => span.has(month)) }

fn is_gap(spans: [Span], month: Int) -> Bool {
  not covers(spans, month) and spans.any(span => span.first < month)
}

// The unbroken runs of months before `now` that pass a test.
fn runs(now: Month, passes: pure fn(Int) -> Bool) -> List<Span> {
  claim every month: Month { covers(result, month) == (month < now and passes(month)) }

  // One long gap is never reported as two short ones.
  claim every at in 1..result.size { result[at - 1].last + 1 < result[at].first }

  var found = List<Span>(), first: Month = 0
  for month in 0..=now {
    invariant every earlier: Month {
      covers(found, earlier) == (earlier < first and passes(earlier))
    }

    invariant first <= min(month, now) and (month <= now or first == now)
    invariant every earlier in first..min(month, now) { passes(earlier) }

    if month < now and passes(month) { continue }
    if first < month { found.push(Span { first, last: month - 1 }) }
    first = min(month + 1, now)
  }

  found
}

// The time that a reader takes a heading to fill, going by the dates that are written for it.
fn apparent_spans(item: Item, style: DateStyle) -> List<Span> {
  lists_dates = item.group is some(group) and group.lists_dates
  spans = if lists_dates { item.entries.map(entry => entry.span) } else { [item.span] }
  if style == :years { spans.map(span => span.whole_years()) } else { spans }
}

pub data Reading {
  // The gaps that a reader sees.
  gaps: List<Span>,
  // The months that only look filled, because of a group's heading or of dates without months.
  masked: List<Span>,
}

pub fn read(history: [Entry], draft: Draft, now: Month) -> Reading {
  shown = draft.shown(history)
  actual = shown.map(entry => entry.span)
  apparent = outline(shown, draft).flat_map(item => apparent_spans(item, draft.date_style))
  Reading {
    gaps: gaps_in(apparent, now),
    masked: runs(now, month => is_gap(actual, month) and covers(apparent, month)),
  }
}

// The hidden entries that ran during a gap, and so would shorten it if they were shown.
pub fn hidden_during(gap: Span, history: [Entry], draft: Draft) -> List<Entry> {
  history.filter(entry => draft.hides(entry.id) and entry.span.overlap(gap) is not none)
}
