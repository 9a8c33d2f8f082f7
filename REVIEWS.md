# Reviews

## 9 January 2027, at c451b8e

I found three bugs, and none is in the totals, gaps or résumé. Below, "the analyst" is one full-time
job, from Jan 2020 to Dec 2023, with SQL throughout and Python from Jan 2023.

### What I tried

All of it was on the release build, in Chromium.

- 200 random histories, with leave, planned months, groups and hidden entries, each after six arrow
  keys on its bars. The totals, gaps, verdicts and résumé's entries agreed with a model of my own.
- About 150 lines of postings, and 24 odd ways to type hours.
- Dragging by mouse, by touch and while zoomed, with Escape, Undo and Redo. Double clicks, shortcuts
  while a form is open, printing, and the entry's form at a phone's width.
- Backups that were empty, cut short, doubled or opened twice. Replacing work and getting it back,
  damaged or full storage, and two tabs that change the same thing.
- 150 entries, 120 skills and 10 drafts. No step that I timed took half a second.

### Bugs, worst first

The first two are in pasting, which README.md calls a guess, and the form's quotes do show each wrong
reading. They count because README.md lists these forms as known, and none of its limits covers them.

**1. A word at the end of a list gives a skill the wrong length, and a false "Met".**

- Input: as the analyst, add a posting, paste "Python 3 years, SQL 5 years required", find its
  requirements and save.
- Right: Python is 2 yr short and SQL is 1 yr short, as they are without "required". It's "a list in
  which every skill comes first".
- Seen: it's read as SQL 3 yr and any experience 5 yr. Python is gone, SQL is **Met** with 4 of the 5
  years that the posting asks for, and the draft "meets 1 of 2". The same reading comes from ending
  the line with "minimum" or "of experience", and from "Python 3 years experience, SQL 5 years
  experience".

**2. A length written as "three (3)" is misread in a range or a minimum.**

- Input: as the analyst, paste "three (3) to five (5) years of SQL", find and save.
- Right: SQL 3 yr, which is Met. README.md knows "three (3) years", and a range "asks for its lower
  end".
- Seen: SQL 5 yr, which is "1 yr short". "between three (3) and five (5) years of SQL" and "three
  (3) - five (5) years of SQL" also ask for 5. And "three (3) or more years of experience", which
  should be any experience and Met, asks for a skill called "three" and is "3 yr short".

**3. After a change in another tab, a form can close as if it had saved, and save nothing.**

- Input: with two drafts and two entries, open *Group* and fill it in. In a second tab, delete that
  draft. In the first, choose Save, and then *Save anyway*.
- Input: as the analyst, open *Mark a skill* and type "R". In a second tab, change the job's dates to
  Jan 2010 – Dec 2013. In the first, choose Save.
- Right: what was typed is saved, or the form says that it can't be. In the first case the page has
  just promised that "Saving replaces that change with what's in this form."
- Seen: each form closes with no notice. No draft has the group, and the job doesn't have R.

### For the owner to decide

These may be deliberate, and README.md names or implies most of them. I saw each, and each could hurt.

- **Hours that add up to a full week can fall short of it.** Two jobs with SQL from Jan 2020 to Dec
  2024, typed as "25 h" and "15 h", are saved as 62% and 37%. Five years of 40-hour weeks then come to
  4 yr 11 mo, and "5 years of SQL" is 1 mo short.
- **A little work can be written out as leave.** A change to "0.25 h" shows as 0%, and with the
  draft's switch on, the résumé says "on leave".
- **The entry's form lengthens and trims skills with no notice,** where a drag would do neither. Change
  the analyst's end to "present", and Python goes from 1 yr to 4 yr. Change it to Jun 2023, and Python
  has 6 mo. A skill's date that matches the entry's is shown blank, and so follows it.
- **Finding again replaces the quotes, but keeps the old rows.** Find in "3 years of SQL", replace the
  text with "5 years of Tableau", and find again. Only Tableau is quoted, but both are saved, and the
  analyst "meets 1 of 2".
- **A pasted skill that she lacks can become any experience, and be Met.** That happens to "Tableau
  (min. 3 years)", and to "3 years of experience with:" above a line "- Tableau".
- **A hidden entry can come back shown.** Open its form, delete it in a second tab, and choose *Save
  anyway*. It's then shown in every draft that hid it.

The owner has already let two others stand. "3 years of SQL Server" is Met by SQL. And after *Start
over*, any change in a second tab ends Undo, though the question named only a reload or closing.
