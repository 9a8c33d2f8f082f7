// What a draft still supports of each skill.
import fields
import ./calendar { Month, Span }
import ./draft { Draft }
import ./entry { Entry }
import ./totals { Total, stacked_load, total }

pub data SkillTotal { name: Text, shown: Total, in_history: Total }

pub SkillTotal is fields.Fields

// Experience of any kind, whatever the skills.
pub data Overall { paid: Total, all: Total }

pub fn overall(history: [Entry], draft: Draft, now: Month) -> Overall {
  claim result.all == total(draft.shown(history), [], now)
  claim result.paid
    == total(draft.shown(history).filter(entry => entry.kind is :job | :contract), [], now)

  shown = draft.shown(history)
  Overall {
    paid: total(shown.filter(entry => entry.kind.is_paid), [], now),
    all: total(shown, [], now),
  }
}

// The skill with the most behind it comes first.
pub fn skill_totals(history: [Entry], draft: Draft, names: [Text], now: Month) -> List<SkillTotal> {
  // No skill is left out or listed twice, even if all that supported it is hidden.
  claim is_permutation(result.map(skill => skill.name), names)
  claim every skill in result {
    skill.shown == total(draft.shown(history), [skill.name], now)
  }

  claim every skill in result { skill.in_history == total(history, [skill.name], now) }
  claim every at in 1..result.size { result[at - 1].shown.worked >= result[at].shown.worked }

  shown = draft.shown(history)
  names
    .map(name => SkillTotal {
      name,
      shown: total(shown, [name], now),
      in_history: total(history, [name], now),
    })
    .sorted_by(skill => -skill.shown.worked)
}

// A run of months in which the entries that used a skill had the same load between them.
pub data Level { span: Span, load: Int }

pub fn levels(history: [Entry], draft: Draft, skill: Text, now: Month) -> List<Level> {
  // Each finished month in which a shown entry used the skill is there once, at its own load, and
  // no other month is.
  claim every level in result {
    level.load > 0 and level.span.last < now and every month in level.span.first..=level.span.last {
      stacked_load(draft.shown(history), [skill], month) == level.load
    }
  }

  claim every month in 0..now {
    stacked_load(draft.shown(history), [skill], month) == 0
      or any level in result { level.span.has(month) }
  }

  claim every at in 1..result.size { result[at - 1].span.last < result[at].span.first }

  shown = draft.shown(history)
  var found = List<Level>()
  for month in 0..now {
    load = stacked_load(shown, [skill], month)
    if edit found.last() is some(level) and level.load == load and level.span.last == month - 1 {
      level.span.last = month
    } else if load > 0 {
      found.push(Level { span: Span { first: month, last: month }, load })
    }
  }

  found
}
