// The chosen draft, written out to copy, download or print.
import browser
import icons { Icon }
import widgets/toasts
import /site/src/rules/resume { Line, Resume, resume_for, totals_heading }
import /site/src/state/current
import /site/src/state/today
import ./gaps_panel { DateStyleSwitch }

pub view ResumePanel() {
  live resume = resume_for(current.entries, current.draft, today.month)

  if @resume.sections.is_empty() {
    <p class="empty">"This draft shows no entries, so there's nothing to write out."</p>
  } else {
    <div class="row">
      <button class="small" on.click={copy_text(@resume.text())}>
        <Icon name={icons.copy_icon}/>"Copy"
      </button>
      <button
        class="small"
        on.click={Files.download(File([@resume.text()], "{current.draft.name}.txt"))}
      >
        <Icon name={icons.download}/>"Download"
      </button>
      <button class="small" on.click={Window.print()}><Icon name={icons.printer}/>"Print"</button>
    </div>
    <DateStyleSwitch/>
    <HoursSwitch/>
    <Paper resume={@resume}/>
  }
}

view HoursSwitch() {
  <label>
    <input
      type="checkbox"
      role="switch"
      checked={current.draft.writes_hours}
      on.change={current.change_draft(:write_hours(checked))}
    />
    "Write out hours and leave"
  </label>
}

action copy_text(text: Text) {
  restart if running

  if await Clipboard.write(text) {
    toasts.show("Copied the dated entries.", kind: :success)
  } else {
    toasts.show("This browser wouldn't copy it. Try Download.", kind: :error)
  }
}

view Paper(resume: Resume) {
  <article class="paper">
    for section in resume.sections {
      <h2>{section.part.heading}</h2>
      <ul>
        for index, line in section.lines key index { <WrittenLine line={line}/> }
      </ul>
    }
    if not resume.totals.is_empty() {
      <h2>{totals_heading}</h2>
      <ul class="totals">
        for index, total in resume.totals key index { <li>{total}</li> }
      </ul>
    }
  </article>
}

view WrittenLine(line: Line) {
  <li>
    <header>
      <div><b>{line.title}</b><small>{line.note}</small></div>
      if not line.dates.is_empty() { <span>{line.dates}</span> }
    </header>
    if line.hours is some(hours) { <p class="hours">{hours}</p> }
    if not line.skills.is_empty() { <p>{line.skills_text()}</p> }
    if not line.members.is_empty() {
      <ul>
        for index, member in line.members key index { <WrittenLine line={member}/> }
      </ul>
    }
  </li>
}
