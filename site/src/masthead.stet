// The top of the page, with what applies to the whole workbook.
import icons { Icon }
import uploads
import ./icon_button { IconButton }
import ./rules/example { example, has_example_entries }
import ./rules/workbook { Workbook }
import ./state/backups
import ./state/saved
import ./state/unreadable

pub view Masthead() {
  <header class="masthead">
    <h1><Icon name={icons.chart_gantt}/>"Years of Experience"</h1>
    <IconButton
      icon={icons.undo_2}
      label="Undo"
      disabled={not saved.can_undo}
      on.click={saved.step_back()}
    />
    <IconButton
      icon={icons.redo_2}
      label="Redo"
      disabled={not saved.can_redo}
      on.click={saved.step_forward()}
    />
    <IconButton icon={icons.save} label="Save a backup" on.click={backups.download()}/>
    <uploads.FileButton
      class="ghost icon small"
      aria-label="Open a backup"
      data-tip="Open a backup"
      accept=".json,application/json"
      multiple={false}
      on.files={for file in value { backups.open(file) }}
    >
      <Icon name={icons.folder_open}/>
    </uploads.FileButton>
    <IconButton icon={icons.eraser} label="Start over" on.click={backups.switch_to(Workbook())}/>
  </header>
}

pub view Notices() {
  if unreadable.text is some(text) { <UnreadableWarning text={text}/> }
  if has_example_entries(saved.workbook) {
    <div class="welcome">
      <p>
        <b>"Honest totals from a tangled career. "</b>
        "This one is made up. Hide an entry with its eye, or drag a bar, and watch the gaps and totals change."
      </p>
      <button class="small" on.click={backups.switch_to(Workbook())}>"Start your own"</button>
    </div>
  } else if saved.workbook.entries.is_empty() {
    <div class="welcome">
      <p>
        <b>"Begin with any job or course. "</b>
        "Draw it across the years, or add it by its dates. Everything stays in this browser."
      </p>
      <button class="small" on.click={backups.switch_to(example())}>"See an example"</button>
    </div>
  }
}

view UnreadableWarning(text: Text) {
  <div class="alert danger unreadable" role="alert">
    <p>
      if saved.is_unreadable {
        "What this browser had saved couldn't be read, so this is the example. If you have a backup, open it."
      } else {
        "Some work that this browser had saved couldn't be read. It's kept until you discard it."
      }
    </p>
    <button class="small" on.click={unreadable.download(text)}>"Download its text"</button>
    <button class="small" on.click={unreadable.discard(text)}>"Discard it"</button>
  </div>
}
