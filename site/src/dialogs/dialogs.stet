// Draws whichever dialog is open.
import /site/src/state/modal
import ./entry_dialog { EntryDialog }
import ./group_dialog { GroupDialog }
import ./name_dialog { DraftNameDialog, SkillNameDialog }
import ./posting_dialog { PostingDialog }
import ./stretch_dialog { StretchDialog }

pub view Dialogs() {
  match modal.showing {
    some(:entry(form)) => <EntryDialog key={form.id} initial={form}/>
    some(:new_stretch(id, span)) => <StretchDialog key={id} entry_id={id} span={span}/>
    some(:draft_name(draft)) => <DraftNameDialog key={draft.id} draft={draft}/>
    some(:skill_name(skill)) => <SkillNameDialog key={skill} skill={skill}/>
    some(:group(draft, group)) => <GroupDialog key={group.id} draft={draft} initial={group}/>
    some(:posting(posting)) => <PostingDialog key={posting.id} posting={posting}/>
    none => {}
  }
}
