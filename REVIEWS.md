# Reviews

## 9 January 2027, at c451b8e

I found three bugs, and none is in the totals, gaps or résumé. Below, "the analyst" is one full-time
job, from Jan 2020 to Dec 2023, with SQL throughout and Python from Jan 2023.

### What I tried

All of it was on the release build, in Chromium.

- 200 random histories, with leave, planned months, groups and hidden entries, each after six arrow
  keys on its bars. The totals, gaps, verdicts and résumé's entries agreed with a model of my own.
- About 150 lines of postings, and 24 odd ways to type hours.
- Dragging by mouse, by touch and while zoomed, with Escape, Undo and Redo. Double clicks, shortcuts
  while a form is open, printing, and the entry's form at a phone's width.
- Backups that were empty, cut short, doubled or opened twice. Replacing work and getting it back,
  damaged or full storage, and two tabs that change the same thing.
- 150 entries, 120 skills and 10 drafts. No step that I timed took half a second.

### Bugs, worst first

The first two are in pasting, which README.md calls a guess, and the form's quotes do show each wrong
reading. They count because README.md lists these forms as known, and none of its limits covers them.

**1. A word at the end of a list gives a skill the wrong length, and a false "Met".**

- Input: as the analyst, add a posting, paste "Python 3 years, SQL 5 years required", find its
  requirements and save.
- Right: Python is 2 yr short and SQL is 1 yr short, as they are without "required". It's "a list in
  which every skill comes first".
- Seen: it's read as SQL 3 yr and any experience 5 yr. Python is gone, SQL is **Met** with 4 of the 5
  years that the posting asks for, and the draft "meets 1 of 2". The same reading comes from ending
  the line with "minimum" or "of experience", and from "Python 3 years experience, SQL 5 years
  experience".

**2. A length written as "three (3)" is misread in a range or a minimum.**

- Input: as the analyst, paste "three (3) to five (5) years of SQL", find and save.
- Right: SQL 3 yr, which is Met. README.md knows "three (3) years", and a range "asks for its lower
  end".
- Seen: SQL 5 yr, which is "1 yr short". "between three (3) and five (5) years of SQL" and "three
  (3) - five (5) years of SQL" also ask for 5. And "three (3) or more years of experience", which
  should be any experience and Met, asks for a skill called "three" and is "3 yr short".

**3. After a change in another tab, a form can close as if it had saved, and save nothing.**

- Input: with two drafts and two entries, open *Group* and fill it in. In a second tab, delete that
  draft. In the first, choose Save, and then *Save anyway*.
- Input: as the analyst, open *Mark a skill* and type "R". In a second tab, change the job's dates to
  Jan 2010 – Dec 2013. In the first, choose Save.
- Right: what was typed is saved, or the form says that it can't be. In the first case the page has
  just promised that "Saving replaces that change with what's in this form."
- Seen: each form closes with no notice. No draft has the group, and the job doesn't have R.

### For the owner to decide

These may be deliberate, and README.md names or implies most of them. I saw each, and each could hurt.

- **Hours that add up to a full week can fall short of it.** Two jobs with SQL from Jan 2020 to Dec
  2024, typed as "25 h" and "15 h", are saved as 62% and 37%. Five years of 40-hour weeks then come to
  4 yr 11 mo, and "5 years of SQL" is 1 mo short.
- **A little work can be written out as leave.** A change to "0.25 h" shows as 0%, and with the
  draft's switch on, the résumé says "on leave".
- **The entry's form lengthens and trims skills with no notice,** where a drag would do neither. Change
  the analyst's end to "present", and Python goes from 1 yr to 4 yr. Change it to Jun 2023, and Python
  has 6 mo. A skill's date that matches the entry's is shown blank, and so follows it.
- **Finding again replaces the quotes, but keeps the old rows.** Find in "3 years of SQL", replace the
  text with "5 years of Tableau", and find again. Only Tableau is quoted, but both are saved, and the
  analyst "meets 1 of 2".
- **A pasted skill that she lacks can become any experience, and be Met.** That happens to "Tableau
  (min. 3 years)", and to "3 years of experience with:" above a line "- Tableau".
- **A hidden entry can come back shown.** Open its form, delete it in a second tab, and choose *Save
  anyway*. It's then shown in every draft that hid it.

The owner has already let two others stand. "3 years of SQL Server" is Met by SQL. And after *Start
over*, any change in a second tab ends Undo, though the question named only a reload or closing.

## 9 January 2027, a second review, at 37c7ea8

The program hasn't changed since the review above, so its findings stand. I looked elsewhere, and
found three more bugs. The first changes saved dates. "The analyst" is the same job as above.

### What I tried

All of it was on the release build, in Chromium. Touch was emulated, and I had no real phone.

- Taps and clicks that slip by a few pixels, on whole bars and on an end.
- A posting's typed rows: 25 ways to enter, correct or leave a skill, and 19 lengths. About 150 more
  pasted lines, with ranges, odd spaces and marks in a skill's name, and a paste of 195 KB.
- Four time zones at a month's end, a tab left open into the next month, and six locales.
- Coming back by the Back button, or waking a frozen tab, after another tab has saved. Blocked
  storage, restarting the browser, backups edited by hand, repeated Escapes, and running out of Undo.
- Odd names for skills, merging two, and sorting 60. Typed months, removing a form's rows, and changing
  a duplicate draft's group. Copy, Download, and printing in dark mode and over four pages.

### Bugs, worst first

**1. On a phone, a tap on an entry's bar can change its dates, with no notice.**

- Input: open the example on a touch screen 390 pixels wide. Tap the middle of Survey analyst's bar,
  with the finger slipping 6 pixels to the right. Chromium reports that as a tap.
- Right: the entry opens, and stays Feb 2021 – Nov 2021. The page says "Click an entry to mark its
  skills". The same touch on the entry's name opens it, and a real swipe of 20 or 40 pixels along
  the closed bar leaves its dates alone.
- Seen: it doesn't open, and is saved as **May 2021 – Feb 2022**. The gap before it grows from 10 mo
  to 1 yr 1 mo, and the résumé has "Freelance analyst" from May 2021. A slip of 3 pixels moves it one
  month, and one of 14 moves it six. Undo is lost at the next reload, and the new dates stay.
- It can add experience too. The same tap on the right end of the analyst's bar makes the job end in
  Feb 2024, and paid work goes from 4 yr to 4 yr 2 mo.

The other two are in pasting, and the form's quotes do show each wrong reading.

**2. A skill with brackets in its name isn't found in a posting that names it exactly.**

- Input: with four full-time years of "Amazon Web Services (AWS)", paste "3 years of Amazon Web
  Services (AWS)", find its requirements and save.
- Right: Met, as it is when that name is typed into the row. README.md says that "a phrase that
  contains one of your skills is taken as that skill", and none of its limits is about such names.
- Seen: it asks for "Amazon Web Services AWS", and says "3 yr short" and "No entry has a skill by this
  name". Her skills "Planning, budgeting" and "Yahoo! Ads" are missed too.

**3. A range with a unit at each end can lose its skill, or ask for its upper end.**

- Input: as the analyst, paste "SQL: 6 months to 1 year", find and save.
- Right: SQL 6 mo, which is Met. A range "asks for its lower end", and "6 months to 1 year of SQL" is
  read that way.
- Seen: SQL is gone, and it asks for a skill called "to 1 year", which is "6 mo short". "SQL (6 months
  to 1 year)" does the same. "3 years - 5 years of SQL" asks for 3 years of any experience and 5 of
  SQL, which is "1 yr short".

The first review's bug 1 also has two more forms. "Python 3 years, SQL 5 years," with its last comma,
and "\* Python 3 years \* SQL 5 years" on one line, both lose Python and ask for 3 years of SQL.

### For the owner to decide

I saw each of these, and each could hurt.

- **Undo keeps just 200 steps, and nothing says so.** *Start over* promises that Undo can bring her
  history back "until you reload or close this page". After 200 more changes, it can't. Each repeat
  of an arrow key that's held on a bar is one of them.
- **Two skills can look exactly alike.** Give one two-year job "Power BI", and a later one the same
  name with two spaces. The résumé shows "Power BI: 2 yr" twice, and 3 years of it is "1 yr short". A
  no-break space, as in a pasted name, also makes a separate skill.
- **A skill that she has can displace the one that's asked for, and be Met.** As the analyst, "3 years
  of Tableau (SQL is a plus)" becomes SQL 3 yr, and Tableau is gone. If she has Excel, "3 years of
  Tableau to excel in this role" asks for Excel. It's the limit that the owner let stand for "SQL
  Server", but here the two skills have nothing to do with each other.
