// A draft says how one résumé presents the history. It knows entries only by id, and holds no
// dates.
import json { Json }
import ./entry { Entry, Id }

pub type DateStyle = months | years

// Entries that share one heading. Unless it lists their dates, a reader sees only the heading's.
pub data Group { key id: Id, title: Text, members: List<Id>, lists_dates: Bool = false }

pub data Draft {
  key id: Id,
  name: Text,
  hidden: List<Id> = [],
  groups: List<Group> = [],
  date_style: DateStyle = :months,
  writes_hours: Bool = false,
}

pub Draft is Json

pub type Change =
  | hide(Id)
  | show(Id)
  | put_group(Group)
  | ungroup(Id)
  | rename(Text)
  | write_dates_in(DateStyle)
  | write_hours(Bool)

pub fn Draft.hides(self, id: Str) -> Bool { @hidden.has(id) }

// The entries that a reader is told about. The draft's totals come from these alone.
pub fn Draft.shown(self, entries: [Entry]) -> List<Entry> {
  claim result == entries.filter(entry => not @hidden.has(entry.id))

  entries.filter(entry => not @hides(entry.id))
}

// Where an entry's group is in `groups`.
pub fn Draft.group_of(self, id: Str) -> Size? {
  claim match result {
    some(at) => at < @groups.size and @heading_of(id) == @groups[at]
    none => @heading_of(id) is none
  }

  @groups.find_where(group => group.members.has(id))
}

// The group that an entry is written under. If a backup has it in several, that's the first.
pub spec fn Draft.heading_of(self, id: Str) -> Group? {
  @groups.first_where(group => group.members.has(id))
}

pub spec fn Draft.are_grouped(self, id: Str, other: Str) -> Bool {
  @group_of(id) is not none and @group_of(id) == @group_of(other)
}

pub fn Draft.apply(edit self, change: Change) {
  // Grouping and the style of dates have no say in what's shown, so they can't change a total.
  claim change is :hide(_) | :show(_) or @hidden == old @hidden

  // Hiding or showing does that to the entry that it names, and to no other.
  claim if change is :hide(hidden) {
    every id: Id { @hidden.has(id) == (id == hidden or (old @hidden).has(id)) }
  }

  claim if change is :show(shown) {
    every id: Id { @hidden.has(id) == (id != shown and (old @hidden).has(id)) }
  }

  // So an entry that's hidden and shown again is back in its group.
  claim change is :put_group(_) | :ungroup(_) or @groups == old @groups

  // A group that's saved is the only one to have its members, and one that's taken apart is gone.
  claim if change is :put_group(saved) {
    @groups.has(saved) and every group in @groups {
      group == saved or every id in saved.members { not group.members.has(id) }
    }
  }

  // Every other entry of another group stays under its heading.
  claim if change is :put_group(saved) {
    every before in old @groups {
      every id in before.members {
        before.id == saved.id or saved.members.has(id) or any group in @groups {
          group.id == before.id and group.title == before.title and group.members.has(id)
        }
      }
    }
  }

  claim if change is :ungroup(id) { @groups == (old @groups).filter(group => group.id != id) }
  claim @date_style == if change is :write_dates_in(style) { style } else { old @date_style }
  claim @writes_hours == if change is :write_hours(is_on) { is_on } else { old @writes_hours }
  claim @id == old @id

  match change {
    :hide(id) => if not @hides(id) { @hidden.push(id) }
    :show(id) => @hidden.retain(other => other != id)
    :put_group(group) => {
      @groups.retain(other => other.id != group.id)
      @groups = without(@groups, group.members) + [group]
    }
    :ungroup(id) => @groups.retain(group => group.id != id)
    :rename(name) => @name = name
    :write_dates_in(style) => @date_style = style
    :write_hours(is_on) => @writes_hours = is_on
  }
}

// Drops every mention of an entry that has been deleted.
pub fn Draft.forget(edit self, id: Id) {
  // Deleting one entry never brings back another that was hidden.
  claim every other: Id {
    @hidden.has(other) == (other != id and (old @hidden).has(other))
  }

  claim every group in @groups { not group.members.has(id) }
  claim @writes_hours == old @writes_hours

  @apply(:show(id))
  @groups = without(@groups, [id])
}

// Takes these entries out of their groups, and drops any group that has nothing left.
fn without(groups: [Group], ids: [Id]) -> List<Group> {
  groups
    .map(group => Group { ..group, members: group.members.filter(id => not ids.has(id)) })
    .filter(group => not group.members.is_empty())
}
