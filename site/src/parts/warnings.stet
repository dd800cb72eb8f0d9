// A warning that several screens give.
import widgets/toasts

// A screen only offers pieces that were hers, so one that's refused was removed in another tab.
pub fn warn_of_removal() {
  toasts.show("That piece was just removed in another tab.", kind: :warning)
}
