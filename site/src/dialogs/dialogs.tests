// What all the forms have in common. These tests open each on the example.
import json
import test_tabs { BrowserTab, css, open_tab }
import /site/src/rules/draft { Group }
import /site/src/rules/entry { Entry }
import /site/src/rules/example { example }
import /site/src/rules/posting { Posting }
import /site/src/rules/samples { span }
import /site/src/rules/workbook { Edit, Workbook }
import /site/src/steps { click_each, edited, store, stored }

with test_tabs

type Form = entry | stretch | group | posting | draft_name | skill_name

// Opens a form, and returns the label of its first field.
fn open_form(tab: BrowserTab, form: Form) -> Text {
  match form {
    :entry => tab.click("Edit Data analyst")
    :stretch => click_each(tab, ["Skills of Data analyst", "Mark a skill"])
    :group => tab.click("Edit group Freelance analyst")
    :posting => click_each(tab, ["Posting", "Edit posting"])
    :draft_name => click_each(tab, ["This draft", "Rename…"])
    :skill_name => click_each(tab, ["Trace Mapping", "Rename Mapping"])
  }

  match form {
    :entry | :posting => "Title"
    :stretch => "Skill"
    :group => "Heading"
    :draft_name | :skill_name => "Name"
  }
}

// Saves some edits to the example as another tab would.
fn edit_elsewhere(tab: BrowserTab, edits: [Edit]) -> Workbook {
  workbook = edited(example(), edits)
  store(tab, workbook)
  workbook
}

const data_analyst = example().entry("analyst") else panic("the example has no analyst")
const freelance = example().latest_draft().groups[0]

// Edits, each with the forms that it leaves out of date.
const other_edits: List<(Edit, List<Form>)> = [
  (:put_entry(Entry { ..data_analyst, load: 50 }), [:entry]),
  (:remove_entry("analyst"), [:entry]),
  (:remove_entry("survey"), [:group]),
  (:rename_skill("Tableau", "Looker"), [:entry, :posting]),
  (:put_posting(Posting { ..example().postings[0], counts_unpaid: true }), [:posting]),
  (:change_draft("analyst-roles", :put_group(Group { ..freelance, lists_dates: true })), [:group]),
  (:change_draft("analyst-roles", :rename("Second")), [:draft_name]),
  (:change_draft("analyst-roles", :hide("analyst")), []),
]

test "a form asks before it's saved just when it would replace another tab's change" {
  set_time_limit(300s)
  form = Form.all[each(0..Form.all.size)]
  (wanted, stale_forms) = other_edits[each(0..other_edits.size)]

  // A skill can't be marked in an entry that's gone.
  if form == :stretch and wanted == :remove_entry("analyst") { return }

  tab = open_tab("/")
  tab.type(open_form(tab, form), "Typed")
  theirs = edit_elsewhere(tab, [wanted])
  tab.click("Save")
  if stale_forms.has(form) {
    expect stored(tab) == theirs
    tab.click("Save anyway")
    expect json.encode(stored(tab)).contains(`"Typed"`)
  } else {
    // Nothing is lost if it ends as it would have with the form opened afterward.
    later = open_tab("/", browser: "later")
    _ = edit_elsewhere(later, [wanted])
    later.type(open_form(later, form), "Typed")
    later.click("Save")
    expect stored(tab) == stored(later) and stored(tab) != theirs
  }

  expect tab.count(css("dialog")) == 0
}

// Ways for another tab to take things away, each with the forms that it leaves nothing to save
// into.
const removals: List<(List<Edit>, List<Form>)> = [
  ([:remove_draft("analyst-roles"), :remove_posting("tidewater")], [:group]),
  (example().entries.map(entry => Edit.remove_entry(entry.id)), [:stretch, :group, :skill_name]),
  (
    [
      :put_entry(Entry { ..data_analyst, span: span("Jan 2010"), stretches: [] }),
      :rename_skill("Mapping", "GIS"),
    ],
    [:stretch, :skill_name],
  ),
]

test "whatever another tab takes away, Save either saves what was typed or keeps it and says why" {
  set_time_limit(300s)
  form = Form.all[each(0..Form.all.size)]
  (edits, stranded_forms) = removals[each(0..removals.size)]
  tab = open_tab("/")
  field = open_form(tab, form)
  tab.type(field, "Typed")
  theirs = edit_elsewhere(tab, edits)
  if tab.is_enabled("Save") { tab.click("Save") }
  if stranded_forms.has(form) {
    expect tab.count(css("dialog")) == 1 and not tab.is_visible("Save anyway")
    expect tab.value(field) == "Typed" and tab.has_text(css("dialog"), "another tab")
    expect stored(tab) == theirs
  } else {
    if tab.is_visible("Save anyway") { tab.click("Save anyway") }
    expect tab.count(css("dialog")) == 0 and tab.has_text(css("main"), "Typed")
    expect json.encode(stored(tab)).contains(`"Typed"`)
  }
}

test "Save anyway keeps the form if its draft has gone while the question was showing" {
  set_time_limit(120s)
  tab = open_tab("/")
  field = open_form(tab, each(Form.group, :draft_name))
  tab.type(field, "Typed")
  _ = edit_elsewhere(tab, [
    :remove_entry("survey"),
    :change_draft("analyst-roles", :rename("Second")),
  ])
  tab.click("Save")
  theirs = edit_elsewhere(tab, [:remove_draft("analyst-roles")])
  tab.click("Save anyway")
  expect tab.has_text(css("dialog .alert"), "its draft was deleted")
  expect tab.value(field) == "Typed" and stored(tab) == theirs
}

test "leaving a form asks first, just when something has been typed in it" {
  set_time_limit(120s)
  form = Form.all[each(0..Form.all.size)]
  tab = open_tab("/")
  field = open_form(tab, form)
  has_typed = each(true, false)
  if has_typed { tab.type(field, "Typed") }
  if each("escape", "reload") == "reload" {
    tab.reload()
    expect tab.browser_messages() == if has_typed { ["Leave site?"] } else { [] }
  } else {
    tab.press("escape")
    if has_typed {
      tab.click("Keep editing")
      expect tab.value(field) == "Typed"
      tab.click("Save")
    }

    // Once the form is closed, there's nothing to lose.
    expect tab.count(css("dialog")) == 0
    tab.reload()
    expect tab.browser_messages().is_empty()
  }
}
