// The history, drawn across the years.
import icons { Icon }
import page
import /site/src/rules/calendar { Span, length_text }
import /site/src/rules/draft { Group }
import /site/src/rules/outline { outline }
import /site/src/state/current
import /site/src/state/modal
import /site/src/state/today
import ./entry_row { EntryRow }
import ./group_row { GroupRow }
import ./parts { Placed }
import ./trace_lane { TraceLane }

pub view Timeline() {
  live items = outline(current.entries, current.draft)

  <section class="timeline" aria-label="Timeline">
    <Toolbar/>
    <div class="scroller">
      <div class="chart" style.--years={current.axis.years().size}>
        <Backdrop/>
        <Years/>
        <ReaderLane/>
        if current.traced is some(skill) { <TraceLane skill={skill}/> }
        <ol class="rows">
          for item in @items {
            match item.group {
              some(group) => <GroupRow group={group} members={item.entries}/>
              none => <EntryRow entry={item.entries[0]}/>
            }
          }
        </ol>
      </div>
    </div>
  </section>
}

view Toolbar() {
  fn start_group() {
    modal.open(:group(current.draft, Group { id: page.uuid(), title: "", members: [] }))
  }

  <div class="toolbar">
    <button class="primary small" on.click={modal.add_entry()}>
      <Icon name={icons.plus}/>"Add entry"
    </button>
    <button class="ghost small" disabled={current.entries.size < 2} on.click={start_group()}>
      <Icon name={icons.group}/>"Group"
    </button>
  </div>
}

// What's behind the rows: a band for each gap, and a shade over the months that don't count yet.
view Backdrop() {
  <div class="backdrop" aria-hidden="true">
    for gap in current.reading.gaps key gap.first { <Placed span={gap} class="gap-band"/> }
    <Placed span={Span { first: today.month, last: current.axis.span.last }} class="future"/>
  </div>
}

view Years() {
  <div class="lane years" aria-hidden="true">
    <div class="label"></div>
    <div class="track">
      for year in current.axis.years() { <span>"{year}"</span> }
    </div>
  </div>
}

// The whole draft in one line, as someone who skims its dates would take it.
view ReaderLane() {
  live first = current.shown.map(entry => entry.span.first).min()

  <div class="lane reader">
    <div class="label"><b>"A reader sees"</b></div>
    <div class="track">
      if @first is some(first) and first < today.month {
        <Placed span={Span { first, last: today.month - 1 }} class="filled"/>
      }
      for span in current.reading.masked key span.first {
        <Idle span={span} what="Looks filled" class="masked"/>
      }
      for gap in current.reading.gaps key gap.first { <Idle span={gap} what="Gap" class="gap"/> }
    </div>
  </div>
}

view Idle(span: Span, what: Str, ...Placed) {
  live description = "{what}: {span.text()}, {length_text(span.months())}"

  <Placed span={span} role="img" aria-label={@description} data-tip={@description} ...>
    <span>{length_text(span.months())}</span>
  </Placed>
}
