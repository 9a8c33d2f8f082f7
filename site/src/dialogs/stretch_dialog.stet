// Asks which skill was used in a stretch that has just been drawn.
import unicode
import /site/src/rules/calendar { Span }
import /site/src/rules/entry { Entry, Id, Stretch }
import /site/src/state/modal
import /site/src/state/saved
import ./form_parts { Buttons, FormDialog }
import ./skill_field { SkillField }

pub view StretchDialog(entry_id: Id, span: Span) {
  var typed = ""
  live skill: Text = unicode.trim(@typed)
  live entry: Entry? = saved.workbook.entry(entry_id)

  fn save() {
    modal.save(:mark_skill(entry_id, Stretch { skill: @skill, span }))
  }

  <FormDialog aria-label="Mark a skill" has_changes={not @skill.is_empty()}>
    <form on.submit={save()}>
      <h2>"Mark a skill"</h2>
      <p class="muted">
        if @entry is some(entry) {
          "{entry.title}, {span.text()}"
        } else {
          "This entry was deleted in another tab."
        }
      </p>
      <SkillField aria-label="Skill" placeholder="Which skill?" autofocus name={edit @typed}/>
      <Buttons can_save={@entry is not none and not @skill.is_empty()}/>
    </form>
  </FormDialog>
}
