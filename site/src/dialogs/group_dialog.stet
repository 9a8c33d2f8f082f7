// The form that puts several entries under one heading.
import unicode
import /site/src/rules/draft { Draft, Group }
import /site/src/rules/entry { Entry, Id }
import /site/src/state/current
import /site/src/state/modal
import /site/src/state/saved
import ./form_parts { Buttons, FormDialog }

pub view GroupDialog(draft: Draft, initial: Group) {
  var group = initial
  live is_new = not draft.groups.has(initial)
  live heading = if @is_new { "Group entries" } else { "Edit group" }
  live title: Text = unicode.trim(@group.title)

  fn choose(id: Id, is_member: Bool) {
    @group.members.retain(other => other != id)
    if is_member { @group.members.push(id) }
  }

  fn save() {
    modal.save(:change_draft(draft.id, :put_group(Group { ..@group, title: @title })))
  }

  fn ungroup() {
    saved.apply(:change_draft(draft.id, :ungroup(initial.id)))
    modal.close()
  }

  <FormDialog aria-label={@heading} has_changes={@group != initial}>
    <form on.submit={save()}>
      <h2>{@heading}</h2>
      <label>
        "Heading"
        <input autofocus autocomplete="off" placeholder="Freelance work" value={edit @group.title}/>
      </label>
      <fieldset class="members">
        <legend>"Choose two or more entries"</legend>
        for entry in current.entries.sorted_by(it => -it.span.first) {
          <label>
            <input
              type="checkbox"
              aria-label="Include {entry.title}"
              checked={@group.members.has(entry.id)}
              on.change={choose(entry.id, checked)}
            />
            <span>{entry.title} <small>{member_details(entry, draft, initial.id)}</small></span>
          </label>
        }
      </fieldset>
      <label>
        <input type="checkbox" role="switch" checked={edit @group.lists_dates}/>
        "List each entry's own dates"
      </label>
      <Buttons can_save={not @title.is_empty() and @group.members.size >= 2}>
        if not @is_new {
          <button type="button" class="ghost" on.click={ungroup()}>"Ungroup"</button>
        }
      </Buttons>
    </form>
  </FormDialog>
}

fn member_details(entry: Entry, draft: Draft, group_id: Str) -> Text {
  var details = entry.span.text()
  if draft.hides(entry.id) { details.add(" · hidden") }
  if draft.group_of(entry.id) is some(index) and draft.groups[index].id != group_id {
    details.add(" · now in “{draft.groups[index].title}”")
  }

  details
}
