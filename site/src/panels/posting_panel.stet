// How the chosen draft measures up to a posting.
import icons { Icon }
import page
import /site/src/icon_button { IconButton }
import /site/src/rules/calendar { length_text, month_text }
import /site/src/rules/posting { Posting, Requirement }
import /site/src/state/current
import /site/src/state/modal
import /site/src/state/saved
import /site/src/state/today

pub view PostingPanel() {
  if current.posting is some(posting) {
    <Chooser posting={posting}/>
    if posting.requirements.is_empty() {
      <p class="note">"This posting has no requirements yet. Edit it to add some."</p>
    }
    <p class="note terms">{terms_text(posting)}</p>
    <ul class="findings">
      for index, wanted in posting.requirements key index {
        <Result posting={posting} wanted={wanted}/>
      }
    </ul>
    <Terms posting={posting}/>
  } else {
    <div class="empty">
      <p>"Add a posting to see which of its requirements this draft supports."</p>
      <button on.click={add_posting()}>"Add a posting"</button>
    </div>
  }
}

fn add_posting() { modal.open(:posting(Posting { id: page.uuid(), title: "" })) }

fn terms_text(posting: Posting) -> Text {
  entries = if posting.counts_unpaid {
    "all this draft's entries"
  } else {
    "this draft's paid work"
  }

  unit = if posting.basis == :calendar { "calendar months" } else { "full-time equivalents" }
  "Counting {entries}, in {unit}."
}

view Chooser(posting: Posting) {
  <div class="chooser">
    <select
      aria-label="Posting to compare with"
      value={posting.id}
      on.change={current.choose_posting(value)}
    >
      for other in saved.workbook.postings { <option value={other.id}>{other.title}</option> }
    </select>
    <IconButton icon={icons.pencil} label="Edit posting" on.click={modal.open(:posting(posting))}/>
    <IconButton icon={icons.plus} label="Add a posting" on.click={add_posting()}/>
  </div>
}

view Result(posting: Posting, wanted: Requirement) {
  live verdict = posting.judge(wanted, current.entries, current.draft, today.month)
  live longest = posting.longest_alone(wanted, current.entries, current.draft, today.month)

  <li class={if @verdict.is_met() { "requirement met" } else { "requirement short" }}>
    <header>
      <Icon name={if @verdict.is_met() { icons.circle_check } else { icons.circle_dashed }}/>
      <b>{wanted.subject()}</b>
      <strong>
        if @verdict.is_met() { "Met" } else { "{length_text(@verdict.missing)} short" }
      </strong>
    </header>
    <span class="meter">
      <span style.width="{min(@verdict.credited * 100 / wanted.months, 100)}%"></span>
    </span>
    <p class="credit">
      "{length_text(@verdict.credited)} of the {length_text(wanted.months)} asked for"
    </p>
    if @longest is some(alone) {
      <p class="combined">
        "Met only by adding these together. "
        "The longest alone is {alone.skill}, {length_text(alone.months)}."
      </p>
    }
    if not @verdict.is_met() { <Prospects posting={posting} wanted={wanted}/> }
  </li>
}

view Prospects(posting: Posting, wanted: Requirement) {
  live prospects = posting.prospects(wanted, current.entries, current.draft, today.month)

  if not wanted.skills.is_empty() and not wanted.skills.any(skill => current.skills.has(skill)) {
    <p class="prospect">"No entry has a skill by this name."</p>
  }
  if @prospects.with_hidden {
    <p class="prospect">"Your hidden entries would meet it."</p>
  }
  if @prospects.with_unpaid {
    <p class="prospect">"It's met if study and unpaid work count."</p>
  }
  if @prospects.met_from is some(month) {
    <p class="prospect">"If you carry on as you are, it's met from {month_text(month)}."</p>
  }
}

view Terms(posting: Posting) {
  fn put(changed: Posting) { saved.apply(:put_posting(changed)) }

  <label>
    <input
      type="checkbox"
      role="switch"
      checked={posting.counts_unpaid}
      on.change={put(Posting { ..posting, counts_unpaid: checked })}
    />
    "Count study and unpaid work"
  </label>
  <label>
    <input
      type="checkbox"
      role="switch"
      checked={posting.basis == :calendar}
      on.change={put(Posting { ..posting, basis: if checked { :calendar } else { :full_time } })}
    />
    "Count calendar months, whatever the hours"
  </label>
}
