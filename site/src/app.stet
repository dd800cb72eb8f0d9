// A daily outfit log. The rules are in rules/, what's saved is in store.stet, and each screen has
// its own file in screens/.
import calls { CallError }
import widgets/dialog
import ./screens/calendar
import ./screens/clothes
import ./screens/insights
import ./screens/laundry
import ./screens/layout { Layout }
import ./screens/piece
import ./screens/settings
import ./screens/today
import ./store

// Her wardrobe is only erased or replaced once she's said yes.
claim before store.replace_own(_) { dialog.confirm returned true }

view NotFound(error: CallError) at else in Layout {
  <title>"Not found · What I Actually Wear"</title>
  <h1>{error.message}</h1>
  <p><a href="/">"Go to today"</a></p>
}
