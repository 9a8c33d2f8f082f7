// The form that adds or changes an entry.
import icons { Icon }
import widgets/toasts
import /site/src/icon_button { IconButton }
import /site/src/rules/entry { Kind }
import /site/src/rules/entry_form { ChangeForm, EntryForm, Problem, StretchForm }
import /site/src/rules/share { read_share, usual_week }
import /site/src/state/modal
import /site/src/state/saved
import /site/src/state/today
import ./form_parts { Buttons, Field, FormDialog, Warning }
import ./skill_field { SkillField }

pub view EntryDialog(initial: EntryForm) {
  var form = initial
  var problem: Problem? = none
  live is_new = saved.workbook.entry(initial.id) is none
  live heading = if @is_new { "Add an entry" } else { "Edit entry" }

  // Below the skills, a warning about hours would be off a phone's screen.
  live is_about_hours =
    @problem is some(found) and (found.field == "load" or found.field.starts_with("change-"))

  fn save() {
    entry = @form.read(today.month) catch found {
      Window.focus("field-{found.field}")
      @problem = found
      if @is_about_hours {
        // The field comes last, in case there's no room for both.
        for id in ["warning", "field-{found.field}"] { Window.scroll_into_view(id) }
      }

      return
    }

    modal.save(:put_entry(entry))
  }

  fn delete() {
    saved.apply(:remove_entry(initial.id))
    toasts.show("Deleted “{initial.title}”. Undo brings it back.")
    modal.close()
  }

  <FormDialog aria-label={@heading} class="wide-dialog" has_changes={@form != initial}>
    <form on.submit={save()} on.input={@problem = none}>
      <h2>{@heading}</h2>
      <Details form={edit @form} wrong={@problem?.field}/>
      <Changes changes={edit @form.changes} wrong={@problem?.field}/>
      if @is_about_hours { <Warning problem={@problem}/> }
      <Stretches stretches={edit @form.stretches} wrong={@problem?.field}/>
      if not @is_about_hours { <Warning problem={@problem}/> }
      <Buttons>
        if not @is_new {
          <button type="button" class="ghost danger" on.click={delete()}>"Delete entry"</button>
        }
      </Buttons>
    </form>
  </FormDialog>
}

view Details(edit form: EntryForm, wrong: Text?) {
  <div class="fields">
    <label class="half">
      "Title"
      <Field field="title" wrong={wrong} text={edit @form.title} autofocus/>
    </label>
    <label class="half">"Employer or school" <input value={edit @form.place}/></label>
    <label>
      "From"
      <Field field="from" wrong={wrong} text={edit @form.from} placeholder="Mar 2019"/>
    </label>
    <label>
      "To"
      <Field field="to" wrong={wrong} text={edit @form.to} placeholder="Or “present”"/>
    </label>
    <label class="half">
      "Kind"
      <select value={edit @form.kind}>
        for kind in Kind.all { <option value={kind.name}>{kind.label}</option> }
      </select>
    </label>
    <div class="half starting-share">
      <label for="field-load">"% of full time"</label>
      <ShareField field="load" wrong={wrong} text={edit @form.load}/>
    </div>
    <small id="share-hint" class="half">
      "Or type hours a week, such as 20 h or 30 of 37.5 h. "
      "A full week is {usual_week} unless you name another."
    </small>
  </div>
}

// A field for a share, and beside it the percentage that any hours in it will be saved as.
// `unit` stands there while the field is blank or holds a percentage.
view ShareField(field: Str, wrong: Text?, edit text: Text, unit: Str = "", ...input) {
  live share = read_share(@text)

  <Field field={field} wrong={wrong} text={edit @text} aria-describedby="share-hint" .../>
  <span>
    <output for="field-{field}">
      if @share is some(share) and share.is_from_hours { "{share.load}%" }
    </output>
    if @text.is_blank() or @share?.is_from_hours == false { {unit} }
  </span>
}

view Changes(edit changes: List<ChangeForm>, wrong: Text?) {
  fn add_row() {
    @changes.push(ChangeForm {})
    Window.focus("field-change-from-{@changes.size - 1}")
  }

  <fieldset class="row-fields change-fields">
    <legend>"Changes of hours"</legend>
    <small>"Each holds from its month until the next. 0 means leave, here or at the start."</small>
    for index, _ in @changes key index {
      number = index + 1
      <div>
        <span>"From"</span>
        <Field
          field="change-from-{index}"
          wrong={wrong}
          aria-label="Change {number} from"
          placeholder="Mar 2020"
          text={edit @changes[index].month}
        />
        <ShareField
          field="change-load-{index}"
          wrong={wrong}
          aria-label="Change {number} % of full time"
          unit="%"
          text={edit @changes[index].load}
        />
        <IconButton
          icon={icons.x}
          label="Remove change {number}"
          on.click={_ = @changes.remove(index)}
        />
      </div>
    }
    <button type="button" class="ghost small" on.click={add_row()}>
      <Icon name={icons.plus}/>"Add a change"
    </button>
  </fieldset>
}

view Stretches(edit stretches: List<StretchForm>, wrong: Text?) {
  fn add_row() {
    @stretches.push(StretchForm {})
    Window.focus("field-skill-{@stretches.size - 1}")
  }

  <fieldset class="row-fields stretch-fields">
    <legend>"Skills that you used"</legend>
    <small>"Leave the dates blank for a skill that you used throughout."</small>
    for index, _ in @stretches key index {
      number = index + 1
      <div>
        <SkillField
          id="field-skill-{index}"
          aria-label="Skill {number}"
          placeholder="Skill"
          aria-invalid={wrong == "skill-{index}"}
          name={edit @stretches[index].skill}
        />
        <Field
          field="from-{index}"
          wrong={wrong}
          aria-label="Skill {number} from"
          placeholder="The start"
          text={edit @stretches[index].from}
        />
        <Field
          field="to-{index}"
          wrong={wrong}
          aria-label="Skill {number} to"
          placeholder="The end"
          text={edit @stretches[index].to}
        />
        <IconButton
          icon={icons.x}
          label="Remove skill {number}"
          on.click={_ = @stretches.remove(index)}
        />
      </div>
    }
    <button type="button" class="ghost small" on.click={add_row()}>
      <Icon name={icons.plus}/>"Add a skill"
    </button>
  </fieldset>
}
