// Undo for "Clear" and "Wear this": what it remembers, when it's offered, its keys and its button.
import icons { Icon }
import widgets/shortcuts
import widgets/toasts
import ../parts/warnings { warn_of_removal }
import ../rules/days { Day }
import ../rules/garment { Id }
import ../store

// It lasts as long as the screen that shows `day`.
pub helper undo_for(day: Day) {
  var listener = shortcuts.Listener()
  var last_step: store.Undo? = none
  pub live is_offered = @last_step is some(step) and step.loss.day == day and store.can_undo(step)

  // Once Undo has gone it stays gone, even if she comes back to the same day or the same outfit.
  task forget_last_step {
    run while @last_step is not none and not @is_offered

    @last_step = none
  }

  pub fn replace_outfit(ids: List<Id>) {
    way_back = store.set_outfit(day, ids) catch _ {
      warn_of_removal()
      return
    }

    if way_back is some(step) { @last_step = step }
  }

  pub fn go_back() {
    step = @last_step.take() else return
    if not store.undo(step) {
      toasts.show(
        "Your log has changed in another tab, so it's been left as it is.",
        kind: :warning,
      )
    }
  }

  pub fn press(key: KeyEvent) {
    command = shortcuts.Command { id: "undo", label: "Undo", keys: "mod+z" }
    if @is_offered and @listener.press(key, [command]) is not none { go_back() }
  }
}

pub view UndoButton(takes_focus: Bool, on.undo) {
  <div class="undo">
    <button aria-keyshortcuts="Control+Z Meta+Z" autofocus={takes_focus} on.click={on.undo()}>
      <Icon name={icons.undo_2}/>"Undo"
    </button>
    <kbd class="wide-only" aria-hidden="true">"Ctrl+Z"</kbd>
  </div>
}
