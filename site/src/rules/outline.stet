// Arranges entries under the headings that a draft gives them.
import ./calendar { Span }
import ./draft { Draft, Group }
import ./entry { Entry, Id }

// One heading of a résumé, which is either an entry by itself or a group.
pub type Item {
  pub readonly key id: Id,
  pub readonly group: Group?,
  pub readonly entries: List<Entry>,
  pub readonly span: Span,
}
  // A heading starts with its earliest entry and ends with its latest, and not a month beyond.
  claim every entry in @entries { @span.contains(entry.span) }
  claim any entry in @entries { entry.span.first == @span.first }
  claim any entry in @entries { entry.span.last == @span.last }

fn single(entry: Entry) -> Item {
  Item { id: entry.id, group: none, entries: [entry], span: entry.span }
}

fn grouped(group: Group, members: [Entry]) -> Item? {
  claim if result is some(item) { item.entries == members } else { members.is_empty() }

  first = try members.map(entry => entry.span.first).min()
  last = try members.map(entry => entry.span.last).max()
  Item { id: group.id, group, entries: members, span: Span { first, last } }
}

// The latest comes first, as it does on a résumé.
fn recency(span: Span) -> (Int, Int) { (-span.last, -span.first) }

pub fn outline(entries: [Entry], draft: Draft) -> List<Item> {
  // Every entry is there exactly as it was given, dates and all, and nothing else is.
  claim every entry in entries {
    any item in result { item.entries.has(entry) }
  }

  claim every item in result {
    every entry in item.entries { entries.has(entry) }
  }

  ordered = entries.sorted_by(entry => recency(entry.span))
  var items = ordered.filter(entry => draft.group_of(entry.id) is none).map(single)
  for index, group in draft.groups {
    invariant every item in items {
      every entry in item.entries { ordered.has(entry) }
    }

    invariant every entry in ordered {
      (draft.group_of(entry.id) is some(at) and at >= index)
        or any item in items { item.entries.has(entry) }
    }

    members = ordered.filter(entry => draft.group_of(entry.id) == index)
    if grouped(group, members) is some(item) { items.push(item) }
  }

  items.sorted_by(item => recency(item.span))
}
