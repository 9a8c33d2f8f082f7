// The fields of an entry's form that take its share of full time, and the changes to that.
import icons { Icon }
import /site/src/icon_button { IconButton }
import /site/src/rules/entry_form { ChangeForm }
import /site/src/rules/problem { FieldId }
import /site/src/rules/share { read_share, usual_week }
import ./form_parts { Field, element_id }

pub view StartingShare(edit text: Text, wrong: FieldId?) {
  <div class="half starting-share">
    <label for={element_id(:load)}>"% of full time"</label>
    <ShareField field={:load} wrong={wrong} text={edit @text}/>
  </div>
  <small id="share-hint" class="half">
    "Or type hours a week, such as 20 h or 30 of 37.5 h. "
    "A full week is {usual_week} unless you name another."
  </small>
}

pub view Changes(edit changes: List<ChangeForm>, wrong: FieldId?) {
  fn add_row() {
    @changes.push(ChangeForm {})
    Window.focus(element_id(:change_month(@changes.size - 1)))
  }

  <fieldset class="row-fields change-fields">
    <legend>"Changes of hours"</legend>
    <small>"Each holds from its month until the next. 0 means leave, here or at the start."</small>
    for index, _ in @changes key index {
      number = index + 1
      <div>
        <span>"From"</span>
        <Field
          field={:change_month(index)}
          wrong={wrong}
          aria-label="Change {number} from"
          placeholder="Mar 2020"
          text={edit @changes[index].month}
        />
        <ShareField
          field={:change_load(index)}
          wrong={wrong}
          aria-label="Change {number} % of full time"
          unit="%"
          text={edit @changes[index].load}
        />
        <IconButton
          icon={icons.x}
          label="Remove change {number}"
          on.click={_ = @changes.remove(index)}
        />
      </div>
    }
    <button type="button" class="ghost small" on.click={add_row()}>
      <Icon name={icons.plus}/>"Add a change"
    </button>
  </fieldset>
}

// A field for a share, and beside it the percentage that any hours in it will be saved as.
// `unit` stands there while the field is blank or holds a percentage.
view ShareField(field: FieldId, wrong: FieldId?, edit text: Text, unit: Str = "", ...input) {
  live share = read_share(@text)

  <Field field={field} wrong={wrong} text={edit @text} aria-describedby="share-hint" .../>
  <span>
    <output for={element_id(field)}>
      if @share is :hours(load) { "{load}%" }
    </output>
    if @text.is_blank() or @share is :percentage(_) { {unit} }
  </span>
}
