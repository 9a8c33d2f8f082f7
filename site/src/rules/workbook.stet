// Everything that the page saves: one history, its drafts, and the postings to compare them with.
import json { Json }
import unicode
import ./draft { Change, Draft }
import ./entry { Entry, Id, Stretch, skills_in, with_stretch, without_repeats }
import ./posting { Posting }

pub type Workbook {
  pub readonly entries: List<Entry>,
  pub readonly drafts: List<Draft>,
  pub readonly postings: List<Posting>,
}
  // There's always a draft to look at.
  claim not @drafts.is_empty()

pub Workbook is Json

// Every change to a workbook is one of these. A `put` adds something, or replaces what has its id.
pub type Edit =
  | put_entry(Entry)
  | remove_entry(Id)
  | mark_skill(id: Id, stretch: Stretch)
  | rename_skill(from: Text, to: Text)
  | add_draft(Draft)
  | change_draft(id: Id, change: Change)
  | remove_draft(Id)
  | put_posting(Posting)
  | remove_posting(Id)

// Why a form's edit has nothing to be saved into.
pub table Obstacle | reason: Str {
  no_draft         | "its draft was deleted in another tab"
  no_members       | "the entries that you chose were deleted in another tab"
  no_entry         | "its entry was deleted in another tab"
  no_months        | "those months are no longer in the entry. Its dates were changed in another tab"
  no_skill         | "the skill was renamed or removed in another tab"
}

pub fn Workbook.new() -> Workbook {
  drafts: List<Draft> = [Draft { id: "first", name: "General" }]
  Workbook { entries: [], drafts, postings: [] }
}

// Reads what was saved or backed up. It may have been changed by hand, so it's checked.
pub fn read_workbook(text: Str) -> Workbook? {
  var workbook = try json.try_decode<Workbook>(text)
  if not workbook.has_distinct_ids() { return none }
  workbook.unify_spellings([])
  workbook
}

fn Workbook.has_distinct_ids(self) -> Bool {
  are_distinct(@drafts.map(draft => draft.id) + @postings.map(posting => posting.id))
    and @drafts.all(draft => {
      are_distinct(@entries.map(entry => entry.id) + draft.groups.map(group => group.id))
    })
}

fn are_distinct(ids: [Id]) -> Bool { Set.of(ids).size == ids.size }

pub fn Workbook.entry(self, id: Str) -> read Entry? {
  @entries.first_where(entry => entry.id == id)
}

pub fn Workbook.draft(self, id: Str) -> read Draft? { @drafts.first_where(draft => draft.id == id) }

pub fn Workbook.posting(self, id: Str) -> read Posting? {
  @postings.first_where(posting => posting.id == id)
}

pub fn Workbook.latest_draft(self) -> read Draft { @drafts[@drafts.size - 1] }

// The skills in the history, in the order that they were first entered.
pub fn Workbook.skills(self) -> List<Text> {
  claim every skill: Text {
    result.has(skill) == any entry in @entries { entry.has_skill(skill) }
  }

  claim result.all_distinct(skill => skill)

  skills_in(@entries)
}

// Whether a form's edit would replace something that has changed since the form was filled from
// `seen`. The other edits are made to whatever is there now.
pub fn Workbook.has_outdated(self, wanted: Edit, seen: Workbook) -> Bool {
  match wanted {
    :put_entry(entry) => @entry(entry.id) != seen.entry(entry.id)
    :put_posting(posting) => @posting(posting.id) != seen.posting(posting.id)
    :change_draft(id, :put_group(_)) => @draft(id)?.groups != seen.draft(id)?.groups
    :change_draft(id, :rename(_)) => @draft(id)?.name != seen.draft(id)?.name
    else => false
  }
}

// What would leave a form's edit without effect, if anything.
pub fn Workbook.obstacle_to(self, wanted: Edit) -> Obstacle? {
  match wanted {
    :change_draft(id, _) if @draft(id) is none => :no_draft
    :change_draft(_, :put_group(group)) if not @entries.any(it => group.members.has(it.id)) =>
      :no_members
    :mark_skill(id, stretch) => {
      entry = @entry(id) else return :no_entry
      if stretch.span.overlap(entry.span) is none { :no_months } else { none }
    }
    :rename_skill(from, to) => if @can_rename(from, to) { none } else { :no_skill }
    :put_entry(_) | :add_draft(_) | :change_draft(_, _) | :put_posting(_) => none
    :remove_entry(_) | :remove_draft(_) | :remove_posting(_) => none
  }
}

// A change of capitals alone reaches the skill however it's spelled by now.
fn Workbook.can_rename(self, from: Text, to: Text) -> Bool {
  asked = @postings.flat_map(posting => posting.requirements.flat_map(wanted => wanted.skills))
  (@skills() + asked).any(name => {
    name == from or [name, to].all(it => unicode.name_key(it) == unicode.name_key(from))
  })
}

spec fn Edit.replaces(self, id: Id) -> Bool {
  match self {
    :put_entry(entry) => entry.id == id
    :remove_entry(named) | :mark_skill(named, _) => named == id
    else => false
  }
}

// Whether two entries differ in nothing but the names of their skills.
spec fn counts_alike(a: Entry, b: Entry) -> Bool {
  (a.id, a.title, a.place, a.kind, a.load, a.changes, a.span)
      == (b.id, b.title, b.place, b.kind, b.load, b.changes, b.span)
    and a.stretches.size == b.stretches.size
    and every at, stretch in a.stretches { stretch.span == b.stretches[at].span }
}

// Whether these are the same entries, with `fits` true of each skill's name before and after.
spec fn names_follow(before: [Entry], after: [Entry], fits: fn(Text, Text) -> Bool) -> Bool {
  before.size == after.size and every at, entry in before {
    counts_alike(entry, after[at]) and every index, stretch in entry.stretches {
      fits(stretch.skill, after[at].stretches[index].skill)
    }
  }
}

spec fn is_same_skill(a: Text, b: Text) -> Bool { unicode.name_key(a) == unicode.name_key(b) }

// Whether an entry has this skill in as much of the stretch as lies within its dates.
spec fn is_marked(entries: [Entry], id: Id, wanted: Stretch) -> Bool {
  any entry in entries {
    entry.id == id and any stretch in entry.stretches {
      is_same_skill(wanted.skill, stretch.skill) and wanted.span.overlap(entry.span) == stretch.span
    }
  }
}

// A claim can't make a call that edits, so it calls this.
fn changed(take draft: Draft, change: Change) -> Draft {
  draft.apply(change)
  draft
}

pub fn Workbook.apply(edit self, wanted: Edit) {
  // Nothing that's done to a draft changes an entry in any way.
  claim if wanted is :add_draft(_) | :change_draft(_, _) | :remove_draft(_) {
    identical(@entries, old @entries)
  }

  // Nor do its dates or its hours change through anything else but an edit to that very entry.
  claim every before in old @entries {
    wanted.replaces(before.id) or any after in @entries { counts_alike(before, after) }
  }

  claim if wanted is :put_entry(entry) {
    any after in @entries { counts_alike(entry, after) }
  }

  // A group, a draft's name or a marked skill that meets no obstacle is there afterward.
  spec is_clear = (old self).obstacle_to(wanted) is none
  claim if is_clear and wanted is :change_draft(id, :put_group(group)) {
    (any draft in @drafts { draft.id == id and draft.groups.has(group) })
      and any entry in @entries { group.members.has(entry.id) }
  }

  claim if is_clear and wanted is :change_draft(id, :rename(name)) {
    any draft in @drafts { draft.id == id and draft.name == name }
  }

  claim if is_clear and wanted is :mark_skill(id, stretch) { is_marked(@entries, id, stretch) }

  // Renaming a skill changes that skill alone, so no other gains or loses a month.
  claim if wanted is :rename_skill(from, to) {
    names_follow(old @entries, @entries, (was, name) => {
      if was == from { name == to } else { is_same_skill(was, name) }
    })
  }

  claim if wanted is :remove_entry(id) { @entries == (old @entries).filter(it => it.id != id) }

  // Only a new entry adds one. A second copy of a part-time job would double its totals.
  spec is_new = wanted is :put_entry(entry) and not (old @entries).any(it => it.id == entry.id)
  claim wanted is :remove_entry(_)
    or @entries.size == old @entries.size + if is_new { 1 } else { 0 }

  // Adding or deleting a draft leaves the others as they were.
  claim if wanted is :add_draft(draft) { @drafts == old @drafts + [draft] }
  claim if wanted is :remove_draft(id) {
    every draft in old @drafts { draft.id == id or @drafts.has(draft) }
  }

  // A change to a draft is made to that draft, and to no other.
  claim if wanted is :change_draft(id, change) {
    @drafts == match (old @drafts).find_where(draft => draft.id == id) {
      some(at) => (old @drafts).with_item_at(at, changed((old @drafts)[at], change))
      none => old @drafts
    }
  }

  // What a draft hides stays hidden while entries, skills and postings are edited.
  claim if wanted is :put_entry(_)
      | :mark_skill(_, _)
      | :rename_skill(_, _)
      | :put_posting(_)
      | :remove_posting(_) {
    @drafts == old @drafts
  }

  claim if wanted is :remove_entry(removed) {
    @drafts.size == old @drafts.size and every at, draft in old @drafts {
      every id in draft.hidden { id == removed or @drafts[at].hidden.has(id) }
    }
  }

  // Nor does deleting an entry make any draft tell of leave.
  claim if wanted is :remove_entry(_) {
    every at, draft in old @drafts { @drafts[at].writes_hours == draft.writes_hours }
  }

  match wanted {
    :put_entry(entry) => @put_entry(entry)
    :remove_entry(id) => {
      @entries.retain(entry => entry.id != id)
      for edit draft in @drafts { draft.forget(id) }
    }
    :mark_skill(id, stretch) => @mark_skill(id, stretch)
    :rename_skill(from, to) => {
      @respell(skill => if skill == from { to } else { skill })
      prove names_follow(old @entries, @entries, (was, name) => {
        if was == from { name == to } else { name == was }
      })

      @unify_spellings([to])
    }
    :add_draft(draft) => @drafts.push(draft)
    :change_draft(id, change) => {
      if edit @drafts.first_where(draft => draft.id == id) is some(draft) { draft.apply(change) }
    }
    :remove_draft(id) => {
      others = @drafts.filter(draft => draft.id != id)
      if not others.is_empty() { @drafts = others }
    }
    :put_posting(posting) => @put_posting(posting)
    :remove_posting(id) => @postings.retain(posting => posting.id != id)
  }
}

fn Workbook.put_entry(edit self, entry: Entry) {
  // Only other entries bind its spellings, so a skill that's used just here can be corrected here.
  known = @entries.filter(other => other.id != entry.id).flat_map(other => other.skills())
  match @entries.find_where(other => other.id == entry.id) {
    some(index) => @entries[index] = entry
    none => @entries.push(entry)
  }

  @unify_spellings(known)
}

fn Workbook.mark_skill(edit self, id: Id, stretch: Stretch) {
  claim if (old self).obstacle_to(:mark_skill(id, stretch)) is none {
    is_marked(@entries, id, stretch)
  }

  at = @entries.find_where(entry => entry.id == id) else return
  @put_entry(with_stretch(@entries[at], stretch.skill, stretch.span))
}

fn Workbook.put_posting(edit self, posting: Posting) {
  match @postings.find_where(other => other.id == posting.id) {
    some(index) => @postings[index] = posting
    none => @postings.push(posting)
  }

  @unify_spellings([])
}

// "sql" and "SQL" are one skill, so they're given one spelling, and can then be compared as they
// are. A preferred spelling wins, and then the history's wins over a posting's.
fn Workbook.unify_spellings(edit self, preferred: [Text]) {
  // It never swaps one skill for another, and a name that has just been given stays as it is.
  claim names_follow(old @entries, @entries, (was, name) => {
    is_same_skill(was, name) and (preferred != [was] or name == was)
  })

  var spellings = Map.of(preferred, skill => (unicode.name_key(skill), skill))
  @respell(skill => {
    invariant every name, spelling in spellings { unicode.name_key(spelling) == name }
    invariant if preferred.size == 1 {
      spellings.get(unicode.name_key(preferred[0])) == preferred[0]
    }

    spellings.get_or_insert(unicode.name_key(skill), skill)
  })
}

fn Workbook.respell(edit self, spelling_of: fn(Text) -> Text) {
  for edit entry in @entries {
    for edit stretch in entry.stretches { stretch.skill = spelling_of(stretch.skill) }
  }

  for edit posting in @postings {
    for edit wanted in posting.requirements {
      wanted.skills = without_repeats(wanted.skills.map(spelling_of))
    }
  }
}
