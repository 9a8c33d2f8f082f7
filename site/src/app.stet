// A career timeline that turns overlapping jobs, courses and side work into honest totals.
import widgets/dialog
import widgets/shortcuts
import widgets/tabs
import widgets/toasts
import widgets/tooltips
import ./dialogs/dialogs { Dialogs }
import ./draft_bar { DraftBar }
import ./masthead { Masthead, Notices }
import ./panels/panels { Panels }
import ./state/dragging
import ./state/modal
import ./state/saved
import ./timeline/timeline { Timeline }

type Command = undo | redo | add_entry | cancel_drag

const usual_commands = [
  shortcuts.Command { id: Command.add_entry, label: "Add an entry", keys: "n" },
  shortcuts.Command { id: Command.undo, label: "Undo", keys: "mod+z" },
  shortcuts.Command { id: Command.redo, label: "Redo", keys: "mod+shift+z" },
]

// Nothing else may change the history under a drag.
const drag_commands = [
  shortcuts.Command { id: Command.cancel_drag, label: "Give up the drag", keys: "escape" },
]

live commands: List<shortcuts.Command<Command>> = if dragging.is_active {
  drag_commands
} else {
  usual_commands
}

fn run(command: Command) {
  match command {
    :undo => saved.step_back()
    :redo => saved.step_forward()
    :add_entry => modal.add_entry()
    :cancel_drag => dragging.cancel()
  }
}

view Page() {
  var listener = shortcuts.Listener()

  <div
    class="app"
    on.keydown={if @listener.press(event, @commands) is some(command) { run(command) }}
  >
    <Masthead/>
    <main>
      <Notices/>
      <DraftBar/>
      <tabs.Panel id="drafts" class="workspace"><Timeline/><Panels/></tabs.Panel>
    </main>
    <Dialogs/>
    <dialog.ConfirmDialog/>
    <toasts.ToastList/>
    <tooltips.Tooltips/>
  </div>
}
