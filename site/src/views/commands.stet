// The keyboard's shortcuts, and the help that lists them.
import widgets/dialog
import widgets/shortcuts { Command }
import widgets/toasts
import ../rules/episode { Kind }
import ../rules/frames
import ../rules/trimming { Edge }
import ../state/dialogs
import ../state/document
import ../state/dragging
import ../state/marking
import ../state/preview
import ./zoom

type Action =
  | toggle_playing
  | step(Int)
  | previous_skip
  | next_skip
  | press_button
  | change_episode(Int)
  | add(Kind)
  | set_edge(Edge)
  | delete
  | cancel
  | travel(document.Direction)
  | zoom(F64)
  | help

const commands: List<Command<Action>> = [
  Command { id: :toggle_playing, label: "Play or pause", keys: "space" },
  Command { id: :press_button, label: "Press the viewer's button", keys: "b" },
  Command { id: :step(-1), label: "Back a frame", keys: "left" },
  Command { id: :step(1), label: "Forward a frame", keys: "right" },
  Command { id: :step(-frames.per_second), label: "Back a second", keys: "shift+left" },
  Command { id: :step(frames.per_second), label: "Forward a second", keys: "shift+right" },
  Command { id: :previous_skip, label: "Previous skip", keys: "[" },
  Command { id: :next_skip, label: "Next skip", keys: "]" },
  Command { id: :change_episode(-1), label: "Previous episode", keys: "p" },
  Command { id: :change_episode(1), label: "Next episode", keys: "n" },
  Command { id: :zoom(0.5), label: "Zoom out", keys: "-" },
  Command { id: :zoom(2.0), label: "Zoom in", keys: "=" },
  Command { id: :add(:recap), label: "Add a recap", keys: "r" },
  Command { id: :add(:titles), label: "Add titles", keys: "t" },
  Command { id: :add(:credits), label: "Add credits", keys: "c" },
  Command { id: :add(:story), label: "Add story", keys: "s" },
  Command { id: :set_edge(:start), label: "Set In at the playhead", keys: "i" },
  Command { id: :set_edge(:end), label: "Set Out at the playhead", keys: "o" },
  Command { id: :delete, label: "Delete the marker", keys: "backspace" },
  Command { id: :cancel, label: "Cancel a drag, or deselect", keys: "escape" },
  Command { id: :travel(:undo), label: "Undo", keys: "mod+z" },
  Command { id: :travel(:redo), label: "Redo", keys: "mod+shift+z" },
  Command { id: :help, label: "This help", keys: "?" },
]

// These work too, but would only crowd the help.
const other_keys: List<Command<Action>> = [
  Command { id: :delete, label: "Delete the marker", keys: "delete" },
  Command { id: :zoom(2.0), label: "Zoom in", keys: "plus" },
  Command { id: :travel(:redo), label: "Redo", keys: "mod+y" },
]

var listener = shortcuts.Listener()

pub fn handle_key(event: KeyEvent) {
  action = @listener.press(event, commands + other_keys) else return

  // In the middle of a drag, the only thing that a key can do is to call it off.
  if not dragging.is_active { run(action) } else if action == :cancel { dragging.cancel() }
}

fn run(action: Action) {
  match action {
    :toggle_playing => preview.toggle_playing()
    :step(count) => preview.step(count)
    :previous_skip => preview.seek(preview.previous_cue)
    :next_skip => preview.seek(preview.next_cue else return)
    :press_button => preview.press_button()
    :change_episode(by) => if document.season.has(preview.number + by) {
      preview.open(preview.number + by)
    }
    :add(kind) => marking.add(kind)
    :set_edge(edge) => set_edge(edge)
    :delete => marking.delete()
    :cancel => marking.deselect()
    :travel(direction) => marking.travel(direction)
    :zoom(factor) => zoom.zoom_by(factor, preview.frame)
    :help => dialogs.open(:help)
  }
}

fn set_edge(edge: Edge) {
  if marking.selected is none { return toasts.show("Select a marker first.") }
  marking.set_edge(edge, preview.frame) catch refusal { toasts.show(refusal.message) }
}

pub view Help(on.close) {
  <dialog.Dialog class="help" aria-label="Help" on.close={on.close()}>
    <h2>"How skipping works"</h2>
    <ul>
      <li data-kind="story">
        <b>"Story always wins."</b>
        " No button or countdown jumps over a frame that's marked as story, even inside the credits."
      </li>
      <li data-kind="recap">
        <b>"A recap has to be earned."</b>
        " It's skipped automatically only for someone who has seen every episode that it covers."
      </li>
      <li data-kind="titles">
        <b>"Ranges that touch are one skip,"</b>" with one button and one landing point."
      </li>
    </ul>
    <p class="muted">
      "Edges snap to cuts and to other markers, unless you hold Alt. Hold Ctrl and scroll to zoom the timeline, or Shift to pan it."
    </p>
    <shortcuts.Sheet class="keys" commands={commands}/>
    <footer><button on.click={on.close()}>"Close"</button></footer>
  </dialog.Dialog>
}
