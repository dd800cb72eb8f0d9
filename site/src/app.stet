// A daily outfit log. The rules are in rules/, what's saved is in store.stet, and each screen has
// its own file in screens/.
import calls { CallError }
import widgets/dialog
import ./screens/calendar
import ./screens/clothes
import ./screens/insights
import ./screens/laundry
import ./screens/layout { Layout }
import ./screens/piece
import ./screens/settings
import ./screens/today
import ./screens/washing
import ./store

// Her wardrobe is only erased or replaced once she's said yes.
claim before store.replace_own(_, _) { dialog.confirm returned true }
claim before store.erase_copies() { dialog.confirm returned true }
claim never uses store.erase_copies except [settings.Backups]
claim never uses store.replace_own except [settings.Backups]

// Nor is a trip to the cleaner's deleted without one.
claim before store.cancel_trip(_, _) { dialog.confirm returned true }

// A day in the log is only changed from that day's screen, by the laundry switch, or by a load.
claim never uses store.change_day except [today.Today, laundry.Basket, store.change_load]
claim never uses store.change_load except [washing.Load]
claim never uses store.undo except [today.Today]

// Nothing is saved in any other way.
claim never uses Storage.set except [
  store.change_beside_log,
  store.change_day,
  store.undo,
  store.replace_own,
  store.erase_copies,
  store.open_sample,
  store.close_sample,
]

view NotFound(error: CallError) at else in Layout {
  <title>"Not found · What I Actually Wear"</title>
  <h1>{error.message}</h1>
  <p><a href="/">"Go to today"</a></p>
}
