// A posting's requirements, and whether a history meets them.
import json { Json }
import ./calendar { Month, open_end }
import ./draft { Draft }
import ./entry { Entry, Id }
import ./totals { total, totals_only_grow }

// Whether a year at half time is six months of experience, or twelve.
pub type Basis = full_time | calendar

pub type Length = Int where 1 <= it <= open_end

// Any one of the skills will do. With none, it asks for experience of any kind.
pub data Requirement { skills: List<Text>, months: Length }

pub data Posting {
  key id: Id,
  title: Text,
  requirements: List<Requirement> = [],
  basis: Basis = :full_time,
  counts_unpaid: Bool = false,
}

pub Posting is Json

pub fn Requirement.subject(self) -> Text {
  if @skills.is_empty() { "Any experience" } else { @skills.join(" or ") }
}

pub type Verdict { pub readonly credited: Month, pub readonly missing: Month }

pub fn Verdict.is_met(self) -> Bool { @missing == 0 }

// Whether this posting takes any notice of an entry, when it's sent this draft.
spec fn Posting.counts(self, entry: Entry, draft: Draft) -> Bool {
  not draft.hidden.has(entry.id) and (@counts_unpaid or entry.kind is :job | :contract)
}

// What a draft adds up to on this posting's terms, in hundredths of a month.
spec fn Posting.earned(self, skills: [Text], history: [Entry], draft: Draft, now: Month) -> Int {
  found = total(history.filter(entry => @counts(entry, draft)), skills, now)
  if @basis == :calendar { found.months * 100 } else { found.worked }
}

// A total is never rounded up: a hundredth of a month short is still short.
spec fn Posting.is_met(
  self,
  wanted: Requirement,
  history: [Entry],
  draft: Draft,
  now: Month,
) -> Bool {
  @earned(wanted.skills, history, draft, now) >= wanted.months * 100
}

// It takes the whole history, so that choosing the entries is part of what's proved.
pub fn Posting.judge(
  self,
  wanted: Requirement,
  history: [Entry],
  draft: Draft,
  now: Month,
) -> Verdict {
  spec earned = @earned(wanted.skills, history, draft, now)

  claim result.is_met() == @is_met(wanted, history, draft, now)
  claim result.credited * 100 <= earned < (result.credited + 1) * 100
  claim if not result.is_met() { result.credited + result.missing == wanted.months }

  // Nobody is told that they have five years of a skill unless 60 different months have used it,
  // in entries that the reader will see and that the posting accepts.
  claim if result.is_met() {
    range_list(0, now).count(
      month => history.any(entry => @counts(entry, draft) and entry.uses(wanted.skills, month))
    ) >= wanted.months
  }

  counted =
    history.filter(entry => not draft.hides(entry.id) and (@counts_unpaid or entry.kind.is_paid))
  found = total(counted, wanted.skills, now)
  credited = if @basis == :calendar { found.months } else { found.full_time_months() }
  Verdict { credited, missing: max(wanted.months - credited, 0) }
}

pub fn Posting.count_met(self, history: [Entry], draft: Draft, now: Month) -> Int {
  claim result == @requirements.count(wanted => @is_met(wanted, history, draft, now))

  @requirements.count(wanted => @judge(wanted, history, draft, now).is_met())
}

pub data Alone { skill: Text, months: Month }

// The longest of a requirement's skills, if it's only met by adding them together.
pub fn Posting.longest_alone(
  self,
  wanted: Requirement,
  history: [Entry],
  draft: Draft,
  now: Month,
) -> Alone? {
  // Nobody is told a bare "Met" unless one of the skills would do by itself.
  claim (result is not none)
    == (@is_met(wanted, history, draft, now)
      and not wanted.skills.is_empty()
      and every skill in wanted.skills {
        @earned([skill], history, draft, now) < wanted.months * 100
      })

  // It has that skill's whole months. None has more, and none that's listed earlier has as many.
  claim if result is some(longest) {
    @earned([longest.skill], history, draft, now) / 100 == longest.months
      and wanted.skills.find(longest.skill) is some(place)
      and every at, skill in wanted.skills {
        @earned([skill], history, draft, now) / 100
          <= longest.months - if at < place { 1 } else { 0 }
      }
  }

  if wanted.skills.size < 2 or not @judge(wanted, history, draft, now).is_met() { return none }
  each_alone = wanted.skills.map(skill => {
    verdict = @judge(Requirement { ..wanted, skills: [skill] }, history, draft, now)
    Alone { skill, months: verdict.credited }
  })

  longest = try each_alone.max_by(alone => alone.months)
  if longest.months < wanted.months { longest } else { none }
}

// The honest ways that a requirement which falls short could be met.
pub data Prospects { with_hidden: Bool, with_unpaid: Bool, met_from: Month? }

pub fn Posting.prospects(
  self,
  wanted: Requirement,
  history: [Entry],
  draft: Draft,
  now: Month,
) -> Prospects {
  // Each changes one thing, so none is promised that would also need another.
  claim result.with_hidden == @is_met(wanted, history, Draft { ..draft, hidden: [] }, now)
  claim result.with_unpaid
    == Posting { ..self, counts_unpaid: true }.is_met(wanted, history, draft, now)
  claim result.met_from == @met_from(wanted, history, draft, now)

  Prospects {
    with_hidden: @judge(wanted, history, Draft { ..draft, hidden: [] }, now).is_met(),
    with_unpaid: Posting { ..self, counts_unpaid: true }.judge(wanted, history, draft, now)
      .is_met(),
    met_from: @met_from(wanted, history, draft, now),
  }
}

// The first month in which a requirement is met, if ongoing and planned entries carry on as they
// are. Totals only grow with time, so that month can be found by halving.
fn Posting.met_from(
  self,
  wanted: Requirement,
  history: [Entry],
  draft: Draft,
  now: Month,
) -> Month? {
  // From now to the calendar's end, it's met in that month and each later one, and in no other.
  claim every month in now..open_end {
    @is_met(wanted, history, draft, month) == (result is some(first) and first <= month)
  }

  claim if result is some(first) { now <= first < open_end }

  var low = now, high: Month = open_end
  while low < high {
    invariant now <= low <= high
    invariant every month in now..low { not @is_met(wanted, history, draft, month) }
    invariant every month in high..open_end { @is_met(wanted, history, draft, month) }

    middle = (low + high) / 2
    proof stays_met(self, wanted, history, draft, middle)
    if @judge(wanted, history, draft, middle).is_met() { high = middle } else { low = middle + 1 }
  }

  if low == open_end { none } else { low }
}

// Waiting never loses a requirement.
proof fn stays_met(
  posting: Posting,
  wanted: Requirement,
  history: [Entry],
  draft: Draft,
  now: Month,
) {
  spec is_met = posting.is_met(wanted, history, draft, now)
  claim every later in now..open_end {
    not is_met or posting.is_met(wanted, history, draft, later)
  } by {
    totals_only_grow(
      history.filter(entry => posting.counts(entry, draft)),
      wanted.skills,
      now,
      later,
    )
  }

  claim every earlier in 0..=now {
    is_met or not posting.is_met(wanted, history, draft, earlier)
  } by {
    totals_only_grow(
      history.filter(entry => posting.counts(entry, draft)),
      wanted.skills,
      earlier,
      now,
    )
  }
}
