// Arranges entries under the headings that a draft gives them.
import ./calendar { Span }
import ./draft { Draft, Group }
import ./entry { Entry, Id }
import ./list_lemmas { each_is_in_a_piece, reordered_pieces }

// One heading of a résumé, which is either an entry by itself or a group.
pub type Item {
  pub readonly key id: Id,
  pub readonly group: Group?,
  pub readonly entries: List<Entry>,
  pub readonly span: Span,
}
  // A heading starts with its earliest entry and ends with its latest, and not a month beyond.
  claim every entry in @entries { @span.contains(entry.span) }
  claim any entry in @entries { entry.span.first == @span.first }
  claim any entry in @entries { entry.span.last == @span.last }
  // Without a group, it's drawn and written from its first entry alone.
  claim @group is not none or @entries.size == 1

fn singles(entries: [Entry]) -> List<Item> {
  claim result.flat_map(item => item.entries) == entries
  claim every item in result { item.group is none and entries.has(item.entries[0]) }

  entries.map(entry => Item { id: entry.id, group: none, entries: [entry], span: entry.span })
}

fn grouped(group: Group, members: [Entry]) -> Item? {
  claim match result {
    some(item) => item.entries == members and item.group == group
    none => members.is_empty()
  }

  first = try members.map(entry => entry.span.first).min()
  last = try members.map(entry => entry.span.last).max()
  Item { id: group.id, group, entries: members, span: Span { first, last } }
}

// The latest comes first, as it does on a résumé.
fn recency(span: Span) -> (Int, Int) { (-span.last, -span.first) }

pub fn outline(entries: [Entry], draft: Draft) -> List<Item> {
  // Every entry is there exactly as it was given, dates and all, and nothing else is.
  claim every entry in entries {
    any item in result { item.entries.has(entry) }
  }

  claim every item in result {
    every entry in item.entries { entries.has(entry) }
  }

  // No entry is there twice, even if a backup has put it in two groups.
  claim is_permutation(result.flat_map(item => item.entries), entries)

  claim every item in result { item.follows(draft, entries) }

  ordered = entries.sorted_by(entry => recency(entry.span))
  var items = arranged(ordered, draft)
  spec unsorted = items
  items.sort_by(item => recency(item.span))
  proof reordered_pieces(items, unsorted, item => item.entries)
  proof each_is_in_a_piece(items, item => item.entries, entries)
  items
}

// An entry is under its group's heading, along with the rest of that group, or else by itself.
pub spec fn Item.follows(self, draft: Draft, entries: [Entry]) -> Bool {
  every entry in @entries {
    entries.has(entry) and @group == draft.heading_of(entry.id) and every other in entries {
      if draft.are_grouped(entry.id, other.id) { @entries.has(other) }
    }
  }
}

fn arranged(entries: [Entry], draft: Draft) -> List<Item> {
  claim is_permutation(result.flat_map(item => item.entries), entries)
  claim every item in result { item.follows(draft, entries) }

  var items = singles(entries.filter(entry => draft.group_of(entry.id) is none))
  for index, group in draft.groups {
    invariant every entry: Entry {
      items.flat_map(item => item.entries).count_of(entry)
        == if draft.group_of(entry.id) is some(at) and at >= index {
          0
        } else {
          entries.count_of(entry)
        }
    }

    members = entries.filter(entry => draft.group_of(entry.id) == index)
    if grouped(group, members) is some(item) { items.push(item) }
  }

  items
}
