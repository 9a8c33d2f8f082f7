import test_tabs { BrowserTab, css, open_blank_tab }
import /site/src/steps { captions, fill_in }

with test_tabs

fn open_damaged(text: Str) -> BrowserTab {
  tab = open_blank_tab()
  tab.store(:local, "workbook", text)
  tab.visit("/")
  tab
}

// What the warning's download holds, if it offers one.
fn offered(tab: BrowserTab) -> Text? {
  if not tab.is_visible("Download its text") { return none }
  earlier = tab.downloads().size
  tab.click("Download its text")
  tab.downloads()[earlier].body.utf8() else panic("the download isn't text")
}

test "work that can't be read is offered, through changes and reloads, until it's discarded" {
  tab = open_damaged("damaged")
  expect offered(tab) == "damaged"
  for target in ["Start your own", "Add entry"] { tab.click(target) }
  fill_in(tab, [("Title", "Cook"), ("From", "May 2022"), ("To", "May 2022")])
  tab.click("Save")
  tab.reload()
  expect offered(tab) == "damaged" and not tab.has_text(css(".alert"), "this is the example")
  for target in ["Discard it", "Discard"] { tab.click(target) }
  tab.reload()
  expect offered(tab) is none and tab.count(css(".alert")) == 0
  expect captions(tab) == ["May 2022"]
}
