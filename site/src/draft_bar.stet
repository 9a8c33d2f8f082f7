// The row of drafts, and what can be done to the one that's chosen.
import icons { Icon }
import page
import widgets/menus
import widgets/tabs
import widgets/toasts
import ./rules/draft { Draft }
import ./rules/gaps
import ./state/current
import ./state/modal
import ./state/saved
import ./state/today

pub view DraftBar() {
  <div class="draft-bar">
    <tabs.Tabs
      id="drafts"
      aria-label="Drafts"
      items={saved.workbook.drafts.map(draft => draft.id)}
      selected={current.draft.id}
      on.select={current.choose_draft(value)}
    >
      view label(id) {
        if saved.workbook.draft(id) is some(draft) { <DraftLabel draft={draft}/> }
      }
    </tabs.Tabs>
    <button class="ghost small" on.click={name_new(Draft { id: page.uuid(), name: "" })}>
      <Icon name={icons.plus}/>"New draft"
    </button>
    <DraftMenu/>
  </div>
}

// Each draft shows its own outcome, so that they can be compared without opening them.
view DraftLabel(draft: Draft) {
  live gap_count = gaps.read(current.entries, draft, today.month).gaps.size

  <b>{draft.name}</b>
  <small>
    {@gap_count.with_noun("gap", "gaps")}
    if current.posting is some(posting) and not posting.requirements.is_empty() {
      met = posting.count_met(current.entries, draft, today.month)
      " · meets {met} of {posting.requirements.size}"
    }
  </small>
}

view DraftMenu() {
  <menus.Menu aria-label="This draft" data-tip="This draft" class="ghost icon small">
    view label() { <Icon name={icons.ellipsis}/> }
    <menus.MenuItem on.click={modal.open(:draft_name(current.draft))}>"Rename…"</menus.MenuItem>
    <menus.MenuItem on.click={duplicate(current.draft)}>"Duplicate…"</menus.MenuItem>
    <menus.MenuItem disabled={saved.workbook.drafts.size == 1} on.click={delete()}>
      "Delete draft"
    </menus.MenuItem>
  </menus.Menu>
}

fn name_new(draft: Draft) { modal.open(:draft_name(draft)) }

fn duplicate(draft: Draft) {
  name_new(Draft { ..draft, id: page.uuid(), name: "{draft.name} copy" })
}

fn delete() {
  toasts.show("Deleted the draft “{current.draft.name}”. Your entries are all still here.")
  saved.apply(:remove_draft(current.draft.id))
}
