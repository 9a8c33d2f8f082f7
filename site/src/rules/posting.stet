// A posting's requirements, and whether a history meets them.
import json { Json }
import ./calendar { Month, open_end }
import ./entry { Entry, Id }
import ./totals { total }

// Whether a year at half time is six months of experience, or twelve.
pub type Basis = full_time | calendar

pub type Length = Int where 1 <= it <= open_end

// Any one of the skills will do. With none, it asks for experience of any kind.
pub data Requirement { skills: List<Text>, months: Length }

pub data Posting {
  key id: Id,
  title: Text,
  requirements: List<Requirement> = [],
  basis: Basis = :full_time,
  counts_unpaid: Bool = false,
}

pub Posting is Json

pub fn Requirement.subject(self) -> Text {
  if @skills.is_empty() { "Any experience" } else { @skills.join(" or ") }
}

pub type Verdict { pub readonly credited: Month, pub readonly missing: Month }

pub fn Verdict.is_met(self) -> Bool { @missing == 0 }

fn Posting.counted(self, entries: [Entry]) -> List<Entry> {
  entries.filter(entry => @counts_unpaid or entry.kind.is_paid)
}

// What the entries add up to on this posting's terms, in hundredths of a month.
spec fn Posting.earned(self, entries: [Entry], skills: [Text], now: Month) -> Int {
  found = total(entries.filter(entry => @counts_unpaid or entry.kind.is_paid), skills, now)
  if @basis == :calendar { found.months * 100 } else { found.worked }
}

pub fn Posting.judge(self, wanted: Requirement, entries: [Entry], now: Month) -> Verdict {
  spec earned = @earned(entries, wanted.skills, now)

  // A total is never rounded up: a hundredth of a month short is still short.
  claim result.is_met() == (earned >= wanted.months * 100)
  claim result.credited * 100 <= earned < (result.credited + 1) * 100
  claim if not result.is_met() { result.credited + result.missing == wanted.months }

  // Nobody is told that they have five years of a skill unless 60 different months have used it.
  claim if result.is_met() {
    range_list(0, now).count(month => entries.any(entry => entry.uses(wanted.skills, month)))
      >= wanted.months
  }

  found = total(@counted(entries), wanted.skills, now)
  credited = if @basis == :calendar { found.months } else { found.full_time_months() }
  Verdict { credited, missing: max(wanted.months - credited, 0) }
}

pub fn Posting.count_met(self, entries: [Entry], now: Month) -> Int {
  @requirements.count(wanted => @judge(wanted, entries, now).is_met())
}

// The first month in which a requirement is met, if ongoing and planned entries carry on as they
// are. Totals only grow with time, so that month can be found by halving.
pub fn Posting.met_from(self, wanted: Requirement, entries: [Entry], now: Month) -> Month? {
  var low = now, high: Month = open_end
  while low < high {
    middle = (low + high) / 2
    if @judge(wanted, entries, middle).is_met() { high = middle } else { low = middle + 1 }
  }

  if low == open_end { none } else { low }
}
