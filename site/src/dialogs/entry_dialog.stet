// The form that adds or changes an entry.
import icons { Icon }
import widgets/toasts
import /site/src/icon_button { IconButton }
import /site/src/rules/entry { Kind }
import /site/src/rules/entry_form { EntryForm, StretchForm }
import /site/src/rules/problem { FieldId, Problem }
import /site/src/state/modal
import /site/src/state/saved
import /site/src/state/today
import ./form_parts { Buttons, Field, FormDialog, Warning, element_id }
import ./hours_fields { Changes, StartingShare }
import ./skill_field { SkillField }

pub view EntryDialog(initial: EntryForm) {
  var form = initial
  var problem: Problem? = none
  live is_new = saved.workbook.entry(initial.id) is none
  live heading = if @is_new { "Add an entry" } else { "Edit entry" }

  // Below the skills, a warning about hours would be off a phone's screen.
  live is_about_hours = @problem is some(found) and found.is_about_hours()

  fn save() {
    entry = @form.read(today.month) catch found {
      Window.focus(element_id(found.field))
      @problem = found
      if @is_about_hours {
        // The field comes last, in case there's no room for both.
        Window.scroll_into_view("warning")
        Window.scroll_into_view(element_id(found.field))
      }

      return
    }

    modal.save(:put_entry(entry))
  }

  fn delete() {
    saved.apply(:remove_entry(initial.id))
    toasts.show("Deleted “{initial.title}”. Undo brings it back.")
    modal.close()
  }

  <FormDialog aria-label={@heading} class="wide-dialog" has_changes={@form != initial}>
    <form on.submit={save()} on.input={@problem = none}>
      <h2>{@heading}</h2>
      <Details form={edit @form} wrong={@problem?.field}/>
      <Changes changes={edit @form.changes} wrong={@problem?.field}/>
      if @is_about_hours { <Warning problem={@problem}/> }
      <Stretches stretches={edit @form.stretches} wrong={@problem?.field}/>
      if not @is_about_hours { <Warning problem={@problem}/> }
      <Buttons>
        if not @is_new {
          <button type="button" class="ghost danger" on.click={delete()}>"Delete entry"</button>
        }
      </Buttons>
    </form>
  </FormDialog>
}

view Details(edit form: EntryForm, wrong: FieldId?) {
  <div class="fields">
    <label class="half">
      "Title"
      <Field field={:title} wrong={wrong} text={edit @form.title} autofocus/>
    </label>
    <label class="half">"Employer or school" <input value={edit @form.place}/></label>
    <label>
      "From"
      <Field field={:from} wrong={wrong} text={edit @form.from} placeholder="Mar 2019"/>
    </label>
    <label>
      "To"
      <Field field={:to} wrong={wrong} text={edit @form.to} placeholder="Or “present”"/>
    </label>
    <label class="half">
      "Kind"
      <select value={edit @form.kind}>
        for kind in Kind.all { <option value={kind.name}>{kind.label}</option> }
      </select>
    </label>
    <StartingShare text={edit @form.load} wrong={wrong}/>
  </div>
}

view Stretches(edit stretches: List<StretchForm>, wrong: FieldId?) {
  fn add_row() {
    @stretches.push(StretchForm {})
    Window.focus(element_id(:skill(@stretches.size - 1)))
  }

  <fieldset class="row-fields stretch-fields">
    <legend>"Skills that you used"</legend>
    <small>"Leave the dates blank for a skill that you used throughout."</small>
    for index, _ in @stretches key index {
      number = index + 1
      <div>
        <SkillField
          id={element_id(:skill(index))}
          aria-label="Skill {number}"
          placeholder="Skill"
          aria-invalid={wrong == :skill(index)}
          name={edit @stretches[index].skill}
        />
        <Field
          field={:skill_from(index)}
          wrong={wrong}
          aria-label="Skill {number} from"
          placeholder="The start"
          text={edit @stretches[index].from}
        />
        <Field
          field={:skill_to(index)}
          wrong={wrong}
          aria-label="Skill {number} to"
          placeholder="The end"
          text={edit @stretches[index].to}
        />
        <IconButton
          icon={icons.x}
          label="Remove skill {number}"
          on.click={_ = @stretches.remove(index)}
        />
      </div>
    }
    <button type="button" class="ghost small" on.click={add_row()}>
      <Icon name={icons.plus}/>"Add a skill"
    </button>
  </fieldset>
}
