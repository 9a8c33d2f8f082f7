import test_tabs { css, open_tab }
import /site/src/steps { make_group, open_with, temping }

with test_tabs

test "the résumé that's shown is the one that's copied and downloaded" {
  tab = open_with(temping)
  tab.click("Hide Archive")
  make_group(tab, "Temping", ["Bakery", "Clinic"])
  tab.click("Résumé")
  expect tab.texts(css(".paper header > *")) == [
    "Depot (part-time)",
    "Jan 2021 – Present",
    "Temping",
    "Jan 2020 – Dec 2020",
    "Clinic",
    "Bakery (part-time)",
  ]
  expect tab.texts(css(".paper .totals li")) == ["SQL: 3 yr 5 mo", "Excel: 1 mo"]
  tab.click("Copy")
  tab.click("Download")
  file = tab.downloads()[0]
  text = file.text()
  expect file.name == "General.txt" and tab.copied() == text
  expect text.contains("\nTemping | Jan 2020 – Dec 2020\n") and not text.contains("Archive")
}

test "a printout has the résumé and not the hidden entries" {
  tab = open_tab("/")
  tab.click("Résumé")
  expect tab.is_visible("Cycle courier")
  tab.set_printing(true)
  expect tab.is_visible("Freelance analyst") and not tab.is_visible("Cycle courier")
}
