// The gaps that the chosen draft leaves, and why.
import /site/src/rules/calendar { Span, length_text }
import /site/src/rules/draft { DateStyle }
import /site/src/rules/gaps { hidden_during, on_leave_during }
import /site/src/state/current

pub view GapsPanel() {
  <h2>"Gaps that a reader sees"</h2>
  if current.reading.gaps.is_empty() { <p class="note">"This draft shows no gaps."</p> }
  <ul class="findings gaps" tabindex="-1">
    for gap in current.reading.gaps.reversed() key gap.first { <Gap gap={gap}/> }
  </ul>
  if not current.reading.only_look_filled.is_empty() {
    <h2>"Months that only look filled"</h2>
    <p class="note">
      "The dates that are written cover these, but no shown entry was worked in them. They add nothing to your totals, and an interviewer may ask."
    </p>
    <ul class="findings filled-runs">
      for span in current.reading.only_look_filled.reversed() key span.first {
        <li>
          <Dates span={span}/>
          for entry in on_leave_during(span, current.entries, current.draft) {
            <p>"On leave from {entry.title}."</p>
          }
        </li>
      }
    </ul>
  }
  <DateStyleSwitch/>
}

view Gap(gap: Span) {
  live hidden = hidden_during(gap, current.entries, current.draft)

  <li>
    <Dates span={gap}/>
    if @hidden.is_empty() { <p>"Nothing in your history ran then."</p> }
    for entry in @hidden {
      <p>
        <span>"{entry.title} ran then, and is hidden. "</span>
        <button
          class="link"
          aria-label="Bring back {entry.title}"
          on.click={current.change_draft(:show(entry.id))}
        >
          "Bring back"
        </button>
      </p>
    }
  </li>
}

view Dates(span: Span) {
  <header><b>{span.text()}</b><strong>{length_text(span.months())}</strong></header>
}

pub view DateStyleSwitch() {
  fn choose(style: DateStyle) { current.change_draft(:write_dates_in(style)) }

  <label>
    <input
      type="checkbox"
      role="switch"
      checked={current.draft.date_style == :years}
      on.change={choose(if checked { :years } else { :months })}
    />
    "Write this draft's dates as years only"
  </label>
}
