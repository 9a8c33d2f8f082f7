// A draft says how one résumé presents the history. It knows entries only by id, and holds no
// dates.
import json { Json }
import ./entry { Entry, Id }

pub type DateStyle = months | years

// Entries that share one heading. Unless it lists their dates, a reader sees only the heading's.
pub data Group { key id: Id, title: Text, members: List<Id>, lists_dates: Bool = false }

pub data Draft {
  key id: Id,
  name: Text,
  hidden: List<Id> = [],
  groups: List<Group> = [],
  date_style: DateStyle = :months,
}

pub Draft is Json

pub type Change =
  | hide(Id)
  | show(Id)
  | put_group(Group)
  | ungroup(Id)
  | rename(Text)
  | write_dates_in(DateStyle)

pub fn Draft.hides(self, id: Str) -> Bool { @hidden.has(id) }

// The entries that a reader is told about. The draft's totals come from these alone.
pub fn Draft.shown(self, entries: [Entry]) -> List<Entry> {
  claim result == entries.filter(entry => not @hidden.has(entry.id))

  entries.filter(entry => not @hides(entry.id))
}

// Where an entry's group is in `groups`.
pub fn Draft.group_of(self, id: Str) -> Size? { @groups.find_where(group => group.members.has(id)) }

pub fn Draft.apply(edit self, change: Change) {
  // Grouping and the style of dates have no say in what's shown, so they can't change a total.
  claim change is :hide(_) | :show(_) or @hidden == old @hidden

  match change {
    :hide(id) => if not @hides(id) { @hidden.push(id) }
    :show(id) => @hidden.retain(other => other != id)
    :put_group(group) => {
      @groups.retain(other => other.id != group.id)
      @groups = without(@groups, group.members) + [group]
    }
    :ungroup(id) => @groups.retain(group => group.id != id)
    :rename(name) => @name = name
    :write_dates_in(style) => @date_style = style
  }
}

// Drops every mention of an entry that has been deleted.
pub fn Draft.forget(edit self, id: Id) {
  @apply(:show(id))
  @groups = without(@groups, [id])
}

// Takes these entries out of their groups, and drops any group that has nothing left.
fn without(groups: [Group], ids: [Id]) -> List<Group> {
  groups
    .map(group => Group { ..group, members: group.members.filter(id => not ids.has(id)) })
    .filter(group => not group.members.is_empty())
}
