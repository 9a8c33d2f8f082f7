// What a draft still supports of each skill.
import fields
import ./calendar { Month, Span }
import ./draft { Draft }
import ./entry { Entry }
import ./totals { Total, stacked_load, total }

pub data SkillTotal { name: Text, shown: Total, in_history: Total }

pub SkillTotal is fields.Fields

// The skill with the most behind it comes first.
pub fn skill_totals(history: [Entry], draft: Draft, names: [Text], now: Month) -> List<SkillTotal> {
  claim every skill in result {
    skill.shown == total(draft.shown(history), [skill.name], now)
  }

  shown = draft.shown(history)
  names
    .map(name => SkillTotal {
      name,
      shown: total(shown, [name], now),
      in_history: total(history, [name], now),
    })
    .sorted_by(skill => -skill.shown.worked)
}

// A run of months in which the entries that used a skill had the same load between them.
pub data Level { span: Span, load: Int }

pub fn levels(entries: [Entry], skill: Text, now: Month) -> List<Level> {
  var found = List<Level>()
  for month in 0..now {
    load = stacked_load(entries, [skill], month)
    if edit found.last() is some(level) and level.load == load and level.span.last == month - 1 {
      level.span.last = month
    } else if load > 0 {
      found.push(Level { span: Span { first: month, last: month }, load })
    }
  }

  found
}
