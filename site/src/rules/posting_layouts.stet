// Decides which of a clause's words go with each of its lengths. A length and its words are an
// item. Each item begins where the last one ended, so no word goes to two lengths.
import ./posting { Length, Requirement }
import ./posting_lengths { WrittenLength, lengths_in }
import ./posting_skills { SkillReader, is_filler }
import ./posting_words { marks }

// How an item is written. Each layout has a section below, which says how to tell it, and where its
// item ends and why. A comma ends a plain item, a marked one needs none, and one whose length comes
// first can have several in it, so they can't share an end.
type Layout =
  // "Python 3 years, SQL for 5 years required"
  | plain_list
  // "SQL (3 years)", "SQL: 3 years" and "SQL - 3 years"
  | marked
  // "3 years of SQL", "3 years SQL" and "5 years of experience"
  | length_first

// What a whole clause shows of its items' order, which one item alone often can't.
type Order =
  // Every length follows a skill in the same way, as in "R with 1 year, SQL with 2 years".
  | skills_first_alike
  // Some length can only belong to a skill before it, as in "Python 3 years, SQL 5 years".
  | skills_first
  | unknown

data Clause { words: [Text], lengths: List<WrittenLength>, skills: read SkillReader }

// `before` is the words from the item's start to its length. `after` is those from there to the
// next length, of which the later ones may be the next item's.
data Item { index: Size, before: [Text], after: [Text] }

pub fn requirements_in(words: [Text], skills: SkillReader) -> List<Requirement> {
  clause = Clause { words, lengths: lengths_in(words), skills }
  order = clause.order()
  var found = List<Requirement>(), start: Size = 0
  for index, length in clause.lengths {
    item = Item { index, before: words[start..length.start], after: clause.words_after(index) }
    layout = clause.layout_of(item, order)
    end = clause.end_of(item, layout)
    start = length.end + end

    months = Length.of(length.months) else continue
    choices = clause.choices_of(item, layout, end)
    if choices.is_empty() { found.push(Requirement { skills: [], months }) }
    for choice in choices { found.push(Requirement { skills: choice, months }) }
  }

  found
}

fn Clause.layout_of(self, item: Item, order: Order) -> Layout {
  if @is_plain(item, order) { return :plain_list }
  if @is_marked(item) { :marked } else { :length_first }
}

// How many of the words after an item's length are its own.
fn Clause.end_of(self, item: Item, layout: Layout) -> Size {
  match layout {
    :plain_list => plain_end(item.after)
    :marked => marked_end(item.after)
    :length_first => @length_first_end(item)
  }
}

fn Clause.choices_of(self, item: Item, layout: Layout, end: Size) -> List<List<Text>> {
  if layout is :plain_list | :marked {
    return @skills.choices_in(label_in(item.before, is_in_list: @lengths.size > 1))
  }

  // If no skill follows a clause's first length, one before it will do, as in "Python for 3 years".
  choices = @skills.choices_in(item.after[..end])
  if choices.is_empty() and item.index == 0 { @skills.choices_in(item.before) } else { choices }
}

// The words between a length and the next one.
fn Clause.words_after(self, index: Size) -> [Text] {
  @words[@lengths[index].end..(@lengths.get(index + 1)?.start else @words.size)]
}

// A plain list: "Python 3 years, SQL for 5 years required".

fn Clause.order(self) -> Order {
  [first, .., last] = @lengths else return :unknown
  (opening, closing) = (@words[..first.start], @words[last.end..])
  between = List.filled_by(@lengths.size - 1, index => @words_after(index))
  are_alike = between.all(words => link_in(words) == link_in(opening) and @has_label(words))
  if are_alike and @has_label(opening) and not @skills.finds_any_in(closing) {
    :skills_first_alike
  } else if between.any(words => @ends_in_skill(words)) or closing.all(word => marks.has(word)) {
    :skills_first
  } else {
    :unknown
  }
}

// Whether the item has a skill before its length, and no more than a remark after it.
fn Clause.is_plain(self, item: Item, order: Order) -> Bool {
  if order == :unknown or not @has_label(item.before) { return false }

  // In "an analyst with 3 years of experience", the length isn't the analyst's.
  may_have_remark = order == :skills_first_alike or link_in(item.before) is none
  if may_have_remark {
    not @skills.finds_any_in(item.after[..plain_end(item.after)])
  } else {
    item.after.is_empty() or is_separator(item.after[0])
  }
}

// Nothing else sets the next skill apart, so the item runs to a separator or a dash. A bracket
// doesn't end it, since a remark may be in one, as in "R 1 year (preferred)".
fn plain_end(after: [Text]) -> Size {
  rest = past_experience(after)
  at = rest.find_where(word => is_separator(word) or word == "-") else return after.size
  after.size - rest.size + at
}

// A marked length: "SQL (3 years)", "SQL: 3 years" or "SQL - 3 years".

// This isn't true of "Backend: 3 years of Python", whose length has a skill of its own.
fn Clause.is_marked(self, item: Item) -> Bool {
  opener_in(item.before) is not none
    and @has_label(item.before)
    and not @skills.finds_any_in(phrase_after_length(item.after))
}

// The next item may begin at once, as in "R (1 year) Go (2 years)", so this one ends at its length.
// Only a remark takes it on to a separator, as in "Python (3 years) with Django, and SQL".
fn marked_end(after: [Text]) -> Size {
  first = after.first_where(word => word != ")") else return 0
  is_remark = first == "(" or is_filler(first)
  if is_remark { after.find_where(is_separator) else 0 } else { 0 }
}

// The words that could be a length's own skill. They stop at any mark, and so can stop before the
// item does: in "Python (3 years) with Django", the bracket keeps the length from Django.
fn phrase_after_length(after: [Text]) -> [Text] {
  rest = past_experience(after)

  // In "Python: 3 years SQL: 5 years", the next item begins at once.
  ends_in_colon = opener_in(rest) is some(at) and rest[at] == ":"
  if ends_in_colon and not rest.has(",") and not is_filler(rest[0]) { return [] }
  rest[..(rest.find_where(word => is_separator(word) or marks.has(word)) else rest.size)]
}

// Where the bracket, colon or dash is, if these words end as "Python (" or "Python: at least" do.
fn opener_in(words: [Text]) -> Size? {
  at = try words.find_last_where(word => word != "-" and not is_filler(word))
  if words[at] is "(" | ":" { at } else { at + try words[at..].find("-") }
}

// A length that comes first: "3 years of SQL". Any item that's in no other layout is read this way.

// Its skills can have separators between them, as in "3 years of SQL, Python or R". So it runs to
// the next length, unless that length needs the last of these words.
fn Clause.length_first_end(self, item: Item) -> Size {
  if item.index + 1 == @lengths.size { return item.after.size }
  end = match opener_in(item.after) {
    some(opener) => @end_before_marked(item, opener)
    none => @end_of_aside(item.after)
  }

  end else item.after.size
}

// In "3 years of SQL, Python (2 years)", the next item is marked, and begins at the comma.
fn Clause.end_before_marked(self, item: Item, opener: Size) -> Size? {
  next = Item { index: item.index + 1, before: item.after, after: @words_after(item.index + 1) }

  // In "3 years of Python or R (5 years preferred)", the second length only raises the first.
  is_raised = @lengths[next.index].months > @lengths[item.index].months
    and (item.after[opener..] + phrase_after_length(next.after)).any(is_preference)
  if is_raised or not @is_marked(next) { return none }

  // The strongest break wins, so that "SQL, Python or R" is cut at its comma.
  for divider in [",", ":", "and", "including", "or", "("] {
    if item.after[..opener].find_last_where(word => word.lower_ascii() == divider) is some(at) {
      return at
    }
  }

  none
}

// In "R 1 year (2 years preferred), SQL 3 years", the second length is an aside in a plain list.
// It has no skill, and ends as the list's items do.
fn Clause.end_of_aside(self, after: [Text]) -> Size? {
  remark = after[..plain_end(after)]
  is_aside = remark.any(is_preference) and not @skills.finds_any_in(remark)
  if is_aside and @ends_in_skill(after) { remark.size } else { none }
}

fn is_preference(word: Str) -> Bool { word.lower_ascii() is "preferred" | "preferably" | "ideally" }

// The words on each side of a length, in any layout.

// A label is the skills that come before a length, without any heading before them. In a list of
// lengths a comma starts a new item, unless it's within one such as "Python, R or Julia".
fn label_in(before: [Text], is_in_list: Bool) -> [Text] {
  last = before.find_last_where(word => not marks.has(word) and not is_filler(word)) else return []
  heading_end = end_of_last(before[..last], ":")
  item_start = max(end_of_last(before[..last], ","), heading_end)
  is_alone = is_in_list and not before[item_start..last].any(is_separator)
  before[(if is_alone { item_start } else { heading_end })..]
}

// Where the words after the last such mark begin, which is 0 if there's no such mark.
fn end_of_last(words: [Text], mark: Str) -> Size {
  if words.find_last_where(word => word == mark) is some(at) { at + 1 } else { 0 }
}

fn Clause.has_label(self, before: [Text]) -> Bool {
  @skills.finds_any_in(label_in(before, is_in_list: true))
}

fn Clause.ends_in_skill(self, before: [Text]) -> Bool {
  link_in(before) is none and @has_label(before)
}

// The comma or word that sets a length apart from what's before it, as in "an analyst with over".
fn link_in(before: [Text]) -> Text? {
  last = try before.last_where(word => is_link(word) or not (is_filler(word) or marks.has(word)))
  if is_link(last) { last.lower_ascii() } else { none }
}

// Words that lead up to a length from something other than its skill.
const links =
  "with plus including have has need needs require requires looking seeking".words().list()

fn is_link(word: Str) -> Bool { is_separator(word) or links.has(word.lower_ascii()) }
fn is_separator(word: Str) -> Bool { word is "," | "and" | "or" }

// Skips a phrase such as "of relevant, hands-on experience", whose comma doesn't end an item.
fn past_experience(words: [Text]) -> [Text] {
  at = words.find_where(word => word.lower_ascii() == "experience") else return words
  is_phrase = words[0].lower_ascii() == "of"
    and words[..at].all(word => is_filler(word) or is_separator(word))
  if is_phrase { words[at + 1..] } else { words }
}
