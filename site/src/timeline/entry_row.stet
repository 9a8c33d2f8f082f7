// One entry on the timeline. Its skills are thin stripes, which open into lanes of their own.
import icons { Icon }
import /site/src/icon_button { IconButton }
import /site/src/rules/axis { Axis, last_drawn }
import /site/src/rules/calendar { Span }
import /site/src/rules/entry { Entry, on_leave, without_stretch }
import /site/src/state/current
import /site/src/state/modal
import /site/src/state/saved
import ./handles { Bar, Blank, Track }
import ./parts { Caption, Placed }

// Rows are ordered by what's saved, so that they keep still, and are drawn as a drag has them.
pub view EntryRow(saved_entry: Entry) {
  live entry = current.entries.first_where(it => it.id == saved_entry.id) else saved_entry
  live is_open = current.opened == saved_entry.id

  <li
    class="entry kind-{@entry.kind.name}"
    class.left-out={current.draft.hides(@entry.id)}
    class.opened={@is_open}
  >
    <div class="lane">
      <Label entry={@entry} is_open={@is_open}/>
      <Track>
        <Caption span={@entry.span}>{@entry.dates_and_load()}</Caption>
        <Bar entry_id={@entry.id} span={@entry.span} name={@entry.title} class="bar">
          <Loads entry={@entry}/>
        </Bar>
        if not @is_open { <Stripes entry={@entry}/> }
      </Track>
    </div>
    if @is_open {
      for index in 0..@entry.stretches.size { <StretchLane entry={@entry} index={index}/> }
      <MarkingLane entry={@entry}/>
    }
  </li>
}

view Label(entry: Entry, is_open: Bool) {
  live is_hidden = current.draft.hides(entry.id)

  <div class="label">
    <button
      class="plain name"
      aria-label="Skills of {entry.title}"
      aria-expanded={is_open}
      title={entry.name()}
      on.click={current.toggle_open(entry.id)}
    >
      <b>{entry.title}</b>
      <small>{entry.subtitle()}</small>
    </button>
    <IconButton icon={icons.pencil} label="Edit {entry.title}" on.click={modal.edit_entry(entry)}/>
    <IconButton
      icon={if @is_hidden { icons.eye_off } else { icons.eye }}
      label={if @is_hidden { "Show {entry.title}" } else { "Hide {entry.title}" }}
      on.click={current.change_draft(if @is_hidden { :show(entry.id) } else { :hide(entry.id) })}
    />
  </div>
}

// An ongoing bar ends at this month, so what's planned for later isn't on it.
view Loads(entry: Entry) {
  live bar = Axis {
    ..current.axis,
    span: Span { ..entry.span, last: last_drawn(entry.span, current.axis.now) },
  }

  for index, period in entry.periods() key index {
    drawn = period.span.overlap(@bar.span) else continue
    <div
      class="load"
      class.leave={period.load == on_leave}
      style.left="{@bar.left(drawn).round_to(3)}%"
      style.width="{@bar.width(drawn).round_to(3)}%"
      style.height="{if period.load == on_leave { 100 } else { period.load }}%"
    ></div>
  }
}

view Stripes(entry: Entry) {
  for skill in entry.skills() {
    <div
      class="stripes skill-{current.color_of(skill)}"
      class.faded={current.traced is some(other) and other != skill}
    >
      for index, stretch in entry.stretches if stretch.skill == skill key index {
        <Placed span={stretch.span} class="stripe" data-tip="{skill}, {stretch.span.text()}"/>
      }
    </div>
  }
}

view StretchLane(entry: Entry, index: Size) {
  stretch = entry.stretches.get(index) else return

  <div class="lane stretch-lane skill-{current.color_of(stretch.skill)}">
    <div class="label">
      <div class="name"><span>{stretch.skill}</span></div>
      <IconButton
        icon={icons.x}
        label="Unmark {stretch.skill}"
        on.click={saved.apply(:put_entry(without_stretch(entry, index)))}
      />
    </div>
    <Track>
      <Caption span={stretch.span}>{stretch.span.text()}</Caption>
      <Bar
        entry_id={entry.id}
        stretch={index}
        span={stretch.span}
        name={stretch.skill}
        class="stretch"
      />
    </Track>
  </div>
}

view MarkingLane(entry: Entry) {
  <div class="lane stretch-lane marking">
    <div class="label">
      <button class="ghost small" on.click={modal.open(:new_stretch(entry.id, entry.span))}>
        <Icon name={icons.plus}/>"Mark a skill"
      </button>
    </div>
    <Blank handle={:new_stretch(entry.id)}>
      <Caption span={entry.span}>"Drag to mark a skill"</Caption>
      <Placed span={entry.span} class="room"/>
    </Blank>
  </div>
}
