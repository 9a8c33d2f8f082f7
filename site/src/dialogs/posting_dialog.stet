// The form that adds or changes a posting.
import icons { Icon }
import text_search
import unicode
import widgets/combobox { MultiSelect, Option }
import widgets/toasts
import /site/src/icon_button { IconButton }
import /site/src/rules/calendar { length_text }
import /site/src/rules/posting { Posting }
import /site/src/rules/posting_form { RequirementForm, form_for, row_for }
import /site/src/rules/posting_text { Quote, find_requirements }
import /site/src/rules/problem { FieldId, Problem }
import /site/src/state/current
import /site/src/state/modal
import /site/src/state/saved
import ./form_parts { Buttons, Field, FormDialog, Warning, element_id }

pub view PostingDialog(posting: Posting) {
  var form = form_for(posting)
  var pasted = ""
  var problem: Problem? = none
  live is_new = saved.workbook.posting(posting.id) is none
  live heading = if @is_new { "Add a posting" } else { "Edit posting" }

  fn save() {
    changed = @form.read(posting) catch found {
      Window.focus(element_id(found.field))
      @problem = found
      return
    }

    modal.save(:put_posting(changed))
  }

  fn delete() {
    saved.apply(:remove_posting(posting.id))
    toasts.show("Deleted “{posting.title}”. Undo brings it back.")
    modal.close()
  }

  <FormDialog
    aria-label={@heading}
    class="wide-dialog"
    has_changes={@form != form_for(posting) or not @pasted.is_blank()}
  >
    <form on.submit={save()} on.input={@problem = none}>
      <h2>{@heading}</h2>
      <label>
        "Title"
        <Field
          field={:title}
          wrong={@problem?.field}
          text={edit @form.title}
          placeholder="Role and employer"
          autofocus
        />
      </label>
      <Finder text={edit @pasted} rows={edit @form.requirements}/>
      <Requirements rows={edit @form.requirements} wrong={@problem?.field}/>
      <Warning problem={@problem}/>
      <Buttons>
        if not @is_new {
          <button type="button" class="ghost danger" on.click={delete()}>"Delete posting"</button>
        }
      </Buttons>
    </form>
  </FormDialog>
}

view Finder(edit text: Text, edit rows: List<RequirementForm>) {
  var outcome = ""
  var quotes: List<Quote> = []

  fn find() {
    findings = find_requirements(@text, current.skills)
    @quotes = findings.quotes
    found = findings.requirements.map(row_for)
    if found.is_empty() {
      @outcome = "Found nothing like “3 years of SQL”. You can type them in below."
    } else {
      @rows = @rows.filter(row => not row.is_blank() and not found.has(row)) + found
      @outcome =
        "Found {found.size}. Check them against the posting, since some may be wrong or missing."
    }
  }

  <div class="finder">
    <label>
      "Text of the posting"
      <textarea
        placeholder="Paste it here, or type its requirements below."
        value={edit @text}
      ></textarea>
    </label>
    <div>
      <button type="button" class="small" disabled={@text.is_blank()} on.click={find()}>
        "Find its requirements"
      </button>
      <small role="status">{@outcome}</small>
    </div>
    if not @quotes.is_empty() {
      <ol class="quotes" aria-label="Lines that mention time">
        for index, quote in @quotes key index { <QuotedLine quote={quote}/> }
      </ol>
    }
  </div>
}

view QuotedLine(quote: Quote) {
  readings = quote.requirements.map(wanted => "{wanted.subject()} {length_text(wanted.months)}")

  <li class.missed={readings.is_empty()}>
    <blockquote>{quote.line}</blockquote>
    <p>
      if readings.is_empty() {
        <Icon name={icons.triangle_alert}/>"Nothing was read from this line."
      } else {
        "Read as {readings.join("; ")}"
      }
    </p>
  </li>
}

view Requirements(edit rows: List<RequirementForm>, wrong: FieldId?) {
  fn add_row() {
    @rows.push(RequirementForm {})
    Window.focus(element_id(:length(@rows.size - 1)))
  }

  <fieldset class="row-fields requirement-fields">
    <legend>"Requirements"</legend>
    <small>
      "Where a row has several skills, any of them will do. With none, any experience counts."
    </small>
    for index, _ in @rows key index {
      number = index + 1
      <div>
        <Field
          field={:length(index)}
          wrong={wrong}
          aria-label="Length {number}"
          placeholder="3 years"
          text={edit @rows[index].length}
        />
        <SkillsField label="Skills {number}" skills={edit @rows[index].skills}/>
        <IconButton
          icon={icons.x}
          label="Remove requirement {number}"
          on.click={_ = @rows.remove(index)}
        />
      </div>
    }
    <button type="button" class="ghost small" on.click={add_row()}>
      <Icon name={icons.plus}/>"Add a requirement"
    </button>
  </fieldset>
}

view SkillsField(label: Str, edit skills: List<Text>) {
  var typed = ""
  live matches = suggestions(current.skills, unicode.trim(@typed))

  <div>
    <MultiSelect
      aria-label={label}
      placeholder={if @skills.is_empty() { "Any experience" } else { "or…" }}
      allows_custom={true}
      chosen={@skills.map(option_for)}
      options={@matches.map(option_for)}
      on.search={@typed = value}
      on.change={@skills = value.map(option => option.value)}
    />
  </div>
}

// Enter picks the first of these, so that has to be the name that was typed.
fn suggestions(skills: [Text], typed: Text) -> List<Text> {
  matches = skills.filter(skill => text_search.contains(skill, typed))
  if typed.is_empty() or matches.is_empty() { return matches }
  first = matches.first_where(it => unicode.name_key(it) == unicode.name_key(typed)) else typed
  [first] + matches.filter(skill => skill != first)
}

fn option_for(skill: Text) -> Option { Option { value: skill, label: skill } }
