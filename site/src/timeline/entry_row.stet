// One entry on the timeline: its bar, and under that a stripe for each skill.
import icons
import /site/src/icon_button { IconButton }
import /site/src/rules/entry { Entry }
import /site/src/state/current
import /site/src/state/modal
import ./parts { Caption, Placed }

pub view EntryRow(entry: Entry) {
  live is_hidden = current.draft.hides(entry.id)

  <li class="entry kind-{entry.kind.name}" class.left-out={@is_hidden} data-entry={entry.title}>
    <div class="lane">
      <div class="label">
        <div class="name"><b>{entry.title}</b><small>{entry.subtitle()}</small></div>
        <IconButton
          icon={icons.pencil}
          label="Edit {entry.title}"
          on.click={modal.edit_entry(entry)}
        />
        <IconButton
          icon={if @is_hidden { icons.eye_off } else { icons.eye }}
          label={if @is_hidden { "Show {entry.title}" } else { "Hide {entry.title}" }}
          on.click={current.change_draft(
            if @is_hidden { :show(entry.id) } else { :hide(entry.id) }
          )}
        />
      </div>
      <div class="track">
        <Caption span={entry.span}>{entry.dates_and_load()}</Caption>
        <Placed span={entry.span} class="bar">
          <div class="load" style.height="{entry.load}%"></div>
        </Placed>
        <Stripes entry={entry}/>
      </div>
    </div>
  </li>
}

view Stripes(entry: Entry) {
  for skill in entry.skills() {
    <div
      class="stripes skill-{current.color_of(skill)}"
      class.faded={current.traced is some(other) and other != skill}
    >
      for index, stretch in entry.stretches if stretch.skill == skill key index {
        <Placed span={stretch.span} class="stripe" data-tip="{skill}, {stretch.span.text()}"/>
      }
    </div>
  }
}
