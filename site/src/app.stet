// A daily outfit log. The rules are in rules/, what's saved is in store.stet, and each screen has
// its own file in screens/.
import calls { CallError }
import ./screens/calendar
import ./screens/clothes
import ./screens/insights
import ./screens/laundry
import ./screens/layout { Layout }
import ./screens/piece
import ./screens/today

view NotFound(error: CallError) at else in Layout {
  <title>"Not found · What I Actually Wear"</title>
  <h1>{error.message}</h1>
  <p><a href="/">"Go to today"</a></p>
}
