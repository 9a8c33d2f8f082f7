// Dialogs that ask for nothing but a name.
import unicode
import /site/src/rules/draft { Draft }
import /site/src/state/modal
import /site/src/state/saved
import ./form_parts { Buttons, FormDialog }

pub view DraftNameDialog(draft: Draft) {
  live is_new = saved.workbook.draft(draft.id) is none

  fn save(name: Str) {
    if @is_new {
      modal.save(:add_draft(Draft { ..draft, name }))
    } else {
      modal.save(:change_draft(draft.id, :rename(name)))
    }
  }

  <NameDialog
    heading={if @is_new { "New draft" } else { "Rename draft" }}
    hint="A draft hides or groups entries for one kind of application. All drafts share one history."
    initial={draft.name}
    on.save={save(value)}
  />
}

view NameDialog(heading: Str, hint: Str, initial: Text, on.save: Text) {
  var typed = initial
  live name: Text = unicode.trim(@typed)

  <FormDialog aria-label={heading} has_changes={@typed != initial}>
    <form on.submit={on.save(@name)}>
      <h2>{heading}</h2>
      <label>"Name" <input autofocus autocomplete="off" value={edit @typed}/></label>
      <p class="muted">{hint}</p>
      <Buttons can_save={not @name.is_empty()}/>
    </form>
  </FormDialog>
}

pub view SkillNameDialog(skill: Text) {
  <NameDialog
    heading="Rename {skill}"
    hint="It changes in every entry and posting. Give it another skill's name to merge the two."
    initial={skill}
    on.save={modal.save(:rename_skill(skill, value))}
  />
}
