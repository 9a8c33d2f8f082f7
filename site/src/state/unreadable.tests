import random
import test_tabs { BrowserTab, css, open_blank_tab, open_tab }
import /site/src/steps { captions, click_each, fill_in, open_with, stored, temping }

with test_tabs

fn open_damaged(damaged: Str) -> BrowserTab {
  tab = open_blank_tab()
  tab.store(:local, "workbook", damaged)
  tab.visit("/")
  tab
}

// What the warning's download holds, if it offers one.
fn offered(tab: BrowserTab) -> Text? {
  if not tab.is_visible("Download its text") { return none }
  earlier = tab.downloads().size
  tab.click("Download its text")
  tab.downloads()[earlier].body.utf8() else panic("the download isn't text")
}

test "work that can't be read is offered, through changes and reloads, until it's discarded" {
  tab = open_damaged("damaged")
  expect offered(tab) == "damaged"
  expect tab.has_text(css(".alert"), "couldn't be read, so this is the example")
  click_each(tab, ["Start your own", "Add entry"])
  fill_in(tab, [("Title", "Cook"), ("From", "May 2022"), ("To", "May 2022")])
  tab.click("Save")
  tab.reload()
  expect offered(tab) == "damaged" and not tab.has_text(css(".alert"), "this is the example")
  click_each(tab, ["Discard it", "Discard"])
  tab.reload()
  expect offered(tab) is none and tab.count(css(".alert")) == 0
  expect captions(tab) == ["May 2022"]
}

const damaged_texts: List<Text> = [
  "damaged",
  "",
  " \u{feff}Résumé \u{1f4bc}\r\n\t\"cut off\n",
  `{"entries":[],"drafts":[],"postings":[]}`,
]

type Step = damage | change | reload | discard | keep

test "whatever two tabs do, both offer the latest damaged text until one discards it" {
  set_time_limit(120s)
  seed = each(0..4)
  var rng = random.new(seed)
  tabs = [open_damaged(damaged_texts[seed]), open_tab("/")]
  var expected: Text? = damaged_texts[seed]
  for _ in 0..16 {
    tab = tabs[rng.below(2)]
    match Step.all[rng.below(Step.all.size)] {
      :damage => {
        latest = damaged_texts[rng.below(damaged_texts.size)]
        tab.store(:local, "workbook", latest)
        expected = latest
      }
      :change => tab.click(
        if tab.is_visible("Start your own") { "Start your own" } else { "See an example" }
      )
      :reload => tab.reload()
      :discard if expected is not none => {
        click_each(tab, ["Discard it", "Discard"])
        expected = none
      }
      :keep if expected is not none => click_each(tab, ["Discard it", "Keep it"])
      :discard | :keep => {}
    }

    for open in tabs { expect offered(open) == expected }
  }
}

test "discarding before any change takes away the offer, and doesn't bring back an earlier one" {
  tab = open_damaged("earlier")
  tab.click("Start your own")
  tab.store(:local, "workbook", "later")
  expect offered(tab) == "later"
  click_each(tab, ["Discard it", "Discard"])
  expect tab.count(css(".alert")) == 0
  tab.click("Start your own")
  tab.reload()
  expect tab.count(css(".alert")) == 0
}

test "discarding spares what was saved or damaged while it was asking" {
  tab = open_damaged("earlier")
  other = open_tab("/")
  tab.click("Discard it")
  tab.store(:local, "workbook", "later")
  tab.click("Discard")
  expect offered(tab) == "later"
  tab.click("Discard it")
  other.click("Start your own")
  tab.click("Discard")
  expect offered(tab) is none and stored(tab).entries.is_empty()
}

test "text that was set aside before the page offered it is offered too" {
  tab = open_with(temping)
  tab.store(:local, "workbook.unread", "damaged")
  tab.reload()
  expect offered(tab) == "damaged" and captions(tab).size == 4
}

test "the text is still offered if a change can't be saved" {
  tab = open_damaged("damaged")
  tab.set_storage_full(true)
  tab.click("Start your own")
  tab.reload()
  expect offered(tab) == "damaged"
}

test "the text is only discarded after a yes" {
  tab = open_damaged("damaged")
  tab.click("Discard it")
  if each(false, true) { tab.press("escape") } else { tab.click("Keep it") }
  tab.reload()
  expect offered(tab) == "damaged"
}
