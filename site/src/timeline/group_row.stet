// A group on the timeline: a bracket over the dates that its heading gives, and then its entries.
import icons
import /site/src/icon_button { IconButton }
import /site/src/rules/draft { Group }
import /site/src/rules/entry { Entry }
import /site/src/state/current
import /site/src/state/modal
import ./entry_row { EntryRow }
import ./parts { Caption, Placed }

pub view GroupRow(group: Group, members: [Entry]) {
  // Hidden members are drawn too, but they lend the heading no dates.
  live heading = current.outline.first_where(item => item.id == group.id)

  <li class="group">
    <div class="lane">
      <div class="label">
        <div class="name"><b>{group.title}</b></div>
        <IconButton
          icon={icons.pencil}
          label="Edit group {group.title}"
          on.click={modal.open(:group(current.draft, group))}
        />
      </div>
      <div class="track">
        if @heading is some(item) {
          <Caption span={item.span}>{item.span.text()}</Caption>
          <Placed span={item.span} class="bracket"/>
        }
      </div>
    </div>
    <ol>
      for entry in members { <EntryRow saved_entry={entry}/> }
    </ol>
  </li>
}
