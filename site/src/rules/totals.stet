// Adds up experience. Each total goes through the calendar, and not through the entries, so
// overlapping entries have no way to count a month twice.
//
// These count whatever entries they're given, so the page can't call them. It gives the history and
// a draft to the rules in skills.stet, posting.stet and resume.stet, which are proved to choose.
import fields
import ./calendar { Month, length_text, months_meant, open_end }
import ./entry { Entry, full_time }

// `worked` is in hundredths of a full-time month, so that nothing is rounded along the way.
pub type Total { pub readonly months: Month = 0, pub readonly worked: Int = 0 }
  // Part-time equivalents never come to more than the calendar months that they took.
  claim 0 <= @worked <= @months * full_time

pub Total is fields.Fields

// Only whole months are credited.
pub fn Total.full_time_months(self) -> Month {
  claim result * 100 <= @worked < (result + 1) * 100

  @worked / full_time
}

pub fn Total.full_time_text(self) -> Text {
  // The figure that's written is the whole months that were worked, and never a month more.
  claim match months_meant(result) {
    some(written) => written * 100 <= @worked < (written + 1) * 100
    none => result == "under 1 mo" and 0 < @worked < 100
  }

  if 0 < @worked < full_time { "under 1 mo" } else { length_text(@full_time_months()) }
}

// The loads of the entries that used any of these skills in a month. It may be over full time.
internal fn stacked_load(entries: [Entry], skills: [Text], month: Int) -> Int {
  claim result
    == entries.filter(entry => entry.uses(skills, month)).sum(entry => entry.load_in(month))

  entries.sum(entry => if entry.marks(skills, month) { entry.load_in(month) } else { 0 })
}

// The experience in any of these skills, or in anything at all if there are none. A month counts
// once it's over, so `now` and whatever is planned after it are left out.
internal fn total(entries: [Entry], skills: [Text], now: Month) -> Total {
  claim result.months
    == range_list(0, now).count(month => entries.any(entry => entry.uses(skills, month)))
  claim result.worked
    == range_list(0, now).sum(month => min(100, stacked_load(entries, skills, month)))

  // Most entries have nothing to do with a skill, and a drag asks for every total again.
  relevant = entries.filter(entry => entry.mentions(skills))
  var months = 0, worked = 0
  for month in 0..now {
    invariant months
      == range_list(0, month).count(past => entries.any(entry => entry.uses(skills, past)))

    load = stacked_load(relevant, skills, month)
    proof filter_sum(
      entries,
      entry => entry.mentions(skills),
      entry => if entry.marks(skills, month) { entry.load_in(month) } else { 0 },
    )
    prove load == stacked_load(entries, skills, month)
    prove (load > 0) == entries.any(entry => entry.uses(skills, month))
    if load > 0 { months += 1 }
    worked += min(load, full_time)
  }

  Total { months, worked }
}

// Taking an entry away, as a draft does when it hides one, never raises a total.
pub proof fn fewer_entries_never_count_for_more(
  entries: [Entry],
  is_kept: fn(Entry) -> Bool,
  skills: [Text],
  now: Month,
) {
  claim total(entries.filter(is_kept), skills, now).months <= total(entries, skills, now).months
  claim total(entries.filter(is_kept), skills, now).worked <= total(entries, skills, now).worked

  prove every month in 0..now {
    stacked_load(entries.filter(is_kept), skills, month) <= stacked_load(entries, skills, month)
  } by {
    filter_sum(entries, is_kept, entry => if entry.marks(skills, month) {
      entry.load_in(month)
    } else {
      0
    })
  }
}

pub proof fn totals_only_grow(entries: [Entry], skills: [Text], earlier: Month, later: Month) {
  require earlier <= later
  claim total(entries, skills, earlier).months <= total(entries, skills, later).months
  claim total(entries, skills, earlier).worked <= total(entries, skills, later).worked

  range_list_join(0, earlier, later)
}

// No month counts for more than was worked in it, and one that was all leave counts for nothing.
pub proof fn a_month_adds_no_more_than_was_worked(entries: [Entry], skills: [Text], month: Month) {
  require month < open_end

  spec before = total(entries, skills, month)
  spec after = total(entries, skills, month + 1)
  claim after.worked - before.worked
    <= entries.sum(entry => if entry.span.has(month) { entry.load_in(month) } else { 0 })
  claim if every entry in entries { not entry.span.has(month) or entry.load_in(month) == 0 } {
    after == before
  }
}
