import test_tabs { css, open_tab }
import /site/src/rules/draft { Draft }
import /site/src/rules/example { example }
import /site/src/steps { click_each, edited, store, stored }

with test_tabs

// The tab falls back on another draft or posting as each is deleted, and keeps to that one too.
test "a tab keeps to its draft and its posting for as long as they exist" {
  tab = open_tab("/")
  tab.click("Posting")
  if each(false, true) { tab.click(css("[role=tab] b", text: "Analyst roles")) }
  is_reloaded = each(false, true)
  steps: List<(Edit, Text, Text)> = [
    (:add_draft(Draft { id: "a", name: "A" }), "Analyst roles", "tidewater"),
    (:put_posting(Posting { id: "p", title: "P" }), "Analyst roles", "tidewater"),
    (:remove_draft("analyst-roles"), "A", "tidewater"),
    (:remove_posting("tidewater"), "A", "p"),
    (:add_draft(Draft { id: "b", name: "B" }), "A", "p"),
    (:put_posting(Posting { id: "q", title: "Q" }), "A", "p"),
  ]

  var workbook = example()
  for (wanted, draft, posting) in steps {
    workbook.apply(wanted)
    store(tab, workbook)
    if is_reloaded {
      tab.reload()
      tab.click("Posting")
    }

    expect tab.texts(css(".draft-bar [aria-selected=true] b")) == [draft]
    expect tab.value("Posting to compare with") == posting
  }
}

test "the example opens on its tailored draft, whatever was showing before" {
  tab = open_tab("/")
  click_each(tab, ["Start your own", "See an example"])
  expect tab.texts(css(".draft-bar [aria-selected=true] b")) == ["Analyst roles"]
}

// README.md has this under "Open questions".
test "saving a posting that another tab deleted turns to any that has been added since" {
  tab = open_tab("/")
  click_each(tab, ["Posting", "Edit posting"])
  var workbook = edited(example(), [:remove_posting("tidewater")])
  for id in ["earlier", "later"] {
    workbook.apply(:put_posting(Posting { id, title: id }))
    store(tab, workbook)
  }

  expect tab.value("Posting to compare with") == "earlier"
  click_each(tab, ["Save", "Save anyway"])
  expect tab.value("Posting to compare with") == "later" and stored(tab).postings.size == 3
}
