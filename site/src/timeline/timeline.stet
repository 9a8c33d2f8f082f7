// The history, drawn across the years.
import icons { Icon }
import page
import /site/src/icon_button { IconButton }
import /site/src/rules/calendar { Span, length_text }
import /site/src/rules/draft { Group }
import /site/src/rules/outline { outline }
import /site/src/state/current
import /site/src/state/modal
import /site/src/state/saved
import /site/src/state/today
import ./entry_row { EntryRow }
import ./group_row { GroupRow }
import ./handles { Blank }
import ./parts { Placed }
import ./trace_lane { TraceLane }

const most_zoom = 8

pub view Timeline() {
  var zoom = 1
  live items = outline(saved.workbook.entries, current.draft)

  <section class="timeline" aria-label="Timeline">
    <Toolbar zoom={edit @zoom}/>
    <div class="scroller">
      <div class="chart" style.--years={current.axis.years().size} style.--zoom={@zoom}>
        <Backdrop/>
        <div class="heading">
          <Years/>
          <ReaderLane/>
          if current.traced is some(skill) { <TraceLane skill={skill}/> }
        </div>
        <div class="lane new-entry">
          <div class="label"><span class="muted">"New entry"</span></div>
          <Blank handle={:new_entry}>
            <p>"Drag here to draw a job, a course or side work"</p>
          </Blank>
        </div>
        <ol class="rows">
          for item in @items {
            match item.group {
              some(group) => <GroupRow group={group} members={item.entries}/>
              none => <EntryRow saved_entry={item.entries[0]}/>
            }
          }
        </ol>
      </div>
    </div>
    <Legend/>
  </section>
}

view Toolbar(edit zoom: Int) {
  fn start_group() {
    modal.open(:group(current.draft, Group { id: page.uuid(), title: "", members: [] }))
  }

  <div class="toolbar">
    <button class="primary small" on.click={modal.add_entry()}>
      <Icon name={icons.plus}/>"Add entry"
    </button>
    <button class="ghost small" disabled={current.entries.size < 2} on.click={start_group()}>
      <Icon name={icons.group}/>"Group"
    </button>
    <button
      class="ghost small end"
      disabled={current.axis.span.first == 0}
      on.click={current.show_earlier_years()}
    >
      "Earlier years"
    </button>
    <IconButton icon={icons.zoom_out} label="Zoom out" disabled={@zoom == 1} on.click={@zoom /= 2}/>
    <IconButton
      icon={icons.zoom_in}
      label="Zoom in"
      disabled={@zoom == most_zoom}
      on.click={@zoom *= 2}
    />
  </div>
}

// What's behind the rows: a band for each gap, and a shade over the months that don't count yet.
view Backdrop() {
  <div class="backdrop" aria-hidden="true">
    for gap in current.reading.gaps key gap.first { <Placed span={gap} class="gap-band"/> }
    <Placed span={Span { first: today.month, last: current.axis.span.last }} class="future"/>
  </div>
}

view Years() {
  <div class="lane years" aria-hidden="true">
    <div class="label"></div>
    <div class="track">
      for year in current.axis.years() {
        <div class="year">
          <span class.odd={year % 2 == 1} class.fifth={year % 5 == 0}>"{year}"</span>
        </div>
      }
    </div>
  </div>
}

// The whole draft in one line, as someone who skims its dates would take it.
view ReaderLane() {
  live first = current.shown.map(entry => entry.span.first).min()

  <div class="lane reader">
    <div class="label"><b>"A reader sees"</b></div>
    <div class="track">
      if @first is some(first) and first < today.month {
        <Placed span={Span { first, last: today.month - 1 }} class="filled"/>
      }
      for span in current.reading.only_look_filled key span.first {
        <Idle span={span} what="Looks filled" class="looks-filled"/>
      }
      for gap in current.reading.gaps key gap.first { <Idle span={gap} what="Gap" class="gap"/> }
    </div>
  </div>
}

view Idle(span: Span, what: Str, ...Placed) {
  live description = "{what}: {span.text()}, {length_text(span.months())}"

  <Placed span={span} role="img" aria-label={@description} data-tip={@description} ...>
    <span>"{span.months()} mo"</span>
  </Placed>
}

view Legend() {
  <footer class="legend">
    <ul>
      <li><i class="gap"></i>"Gap"</li>
      <li><i class="looks-filled"></i>"Only looks filled"</li>
      <li><i class="part-time"></i>"Part time"</li>
      <li><i class="leave"></i>"Leave"</li>
      <li><i class="future"></i>"Not counted yet"</li>
      for skill in current.skills {
        <li><i class="hue skill-{current.color_of(skill)}"></i>{skill}</li>
      }
    </ul>
    <p id="bar-keys">
      "Click an entry to mark its skills. Drag a bar or its ends, or move it with ← and →. With Shift they move its end, and with Alt its start."
    </p>
  </footer>
}
