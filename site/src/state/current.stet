// What the person is looking at, and the figures that follow from it.
import /site/src/rules/axis { axis_for }
import /site/src/rules/gaps
import ./saved
import ./today

pub live draft = saved.workbook.drafts[0]
pub live entries = saved.workbook.entries
pub live shown = @draft.shown(@entries)
pub live reading = gaps.read(@entries, @draft, today.month)
pub live skills = saved.workbook.skills()
pub live axis = axis_for(saved.workbook.entries, today.month)

const color_count = 8

// The number of a skill's color in the style sheet.
pub fn color_of(skill: Str) -> Int { (@skills.find(skill) else 0) % color_count }
