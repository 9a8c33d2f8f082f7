// Asks which skill was used in a stretch that has just been drawn.
import unicode
import /site/src/rules/calendar { Span }
import /site/src/rules/entry { Id, Stretch }
import /site/src/rules/workbook { Edit }
import /site/src/state/modal
import /site/src/state/saved
import ./form_parts { Buttons, FormDialog }
import ./skill_field { SkillField }

pub view StretchDialog(entry_id: Id, span: Span) {
  var typed = ""
  live skill: Text = unicode.trim(@typed)
  live wanted = Edit.mark_skill(entry_id, Stretch { skill: @skill, span })

  // The form names its entry, so it tells of this obstacle at once, and of any other at Save.
  live has_lost_entry = saved.workbook.obstacle_to(@wanted) == :no_entry

  <FormDialog aria-label="Mark a skill" has_changes={not @skill.is_empty()}>
    <form on.submit={modal.save(@wanted)}>
      <h2>"Mark a skill"</h2>
      <p class="muted">
        if @has_lost_entry {
          "This entry was deleted in another tab."
        } else if saved.workbook.entry(entry_id) is some(entry) {
          "{entry.title}, {span.text()}"
        }
      </p>
      <SkillField aria-label="Skill" placeholder="Which skill?" autofocus name={edit @typed}/>
      <Buttons can_save={not @has_lost_entry and not @skill.is_empty()}/>
    </form>
  </FormDialog>
}
