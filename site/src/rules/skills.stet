// What a draft still supports of each skill.
import fields
import ./calendar { Month, Span }
import ./draft { Draft }
import ./entry { Entry }
import ./totals { Total, stacked_load, total }

pub data SkillTotal { name: Text, shown: Total, in_history: Total }

pub SkillTotal is fields.Fields

// The skill with the most behind it comes first.
pub fn skill_totals(history: [Entry], draft: Draft, names: [Text], now: Month) -> List<SkillTotal> {
  // No skill is left out or listed twice, even if all that supported it is hidden.
  claim is_permutation(result.map(skill => skill.name), names)
  claim every skill in result {
    skill.shown == total(draft.shown(history), [skill.name], now)
  }

  claim every skill in result { skill.in_history == total(history, [skill.name], now) }
  claim every at in 1..result.size { result[at - 1].shown.worked >= result[at].shown.worked }

  shown = draft.shown(history)
  names
    .map(name => SkillTotal {
      name,
      shown: total(shown, [name], now),
      in_history: total(history, [name], now),
    })
    .sorted_by(skill => -skill.shown.worked)
}

// A run of months in which the entries that used a skill had the same load between them.
pub data Level { span: Span, load: Int }

pub fn levels(entries: [Entry], skill: Text, now: Month) -> List<Level> {
  // Each finished month that used the skill is drawn once, at its own load, and no other is drawn.
  claim every level in result {
    level.load > 0 and level.span.last < now and every month in level.span.first..=level.span.last {
      stacked_load(entries, [skill], month) == level.load
    }
  }

  claim every month in 0..now {
    stacked_load(entries, [skill], month) == 0 or any level in result { level.span.has(month) }
  }

  claim every at in 1..result.size { result[at - 1].span.last < result[at].span.first }

  var found = List<Level>()
  for month in 0..now {
    load = stacked_load(entries, [skill], month)
    if edit found.last() is some(level) and level.load == load and level.span.last == month - 1 {
      level.span.last = month
    } else if load > 0 {
      found.push(Level { span: Span { first: month, last: month }, load })
    }
  }

  found
}
