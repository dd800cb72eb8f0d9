// The form for adding pieces. It stays open after each, since most are added several at a time.
import time
import ../clock
import ../parts/presses { Press }
import ../rules/days { date_of }
import ../rules/draft { Draft, Guess }
import ../rules/garment { Details }
import ../store
import ./form { PieceForm }

var is_open = false

pub fn open() { @is_open = true }

// The form starts afresh each time that it opens.
pub view Adding() {
  if @is_open { <AddForm/> }
}

// What's in the form, and what she's set by hand since the last addition.
data NewPiece { draft: Draft, corrected: List<Guess> = [], is_date_typed: Bool = false }

// The draft with what belongs to one piece alone made fresh.
fn next_piece(draft: Draft) -> NewPiece {
  NewPiece { draft: Draft { ..draft, name: "", price: none, owned_since: usual_date() } }
}

// Once the log has begun, a new garment mustn't be blamed for the days before it was added.
fn usual_date() -> time.Date? {
  has_begun = store.wardrobe.log.before(clock.today).any(entry => entry.has_outfit())
  if has_begun { date_of(clock.today) } else { none }
}

view AddForm() {
  var piece = next_piece(Draft.of(Details.usual(:shirt, :sky)))
  var last_addition: Press<NewPiece>? = none
  var notice = ""
  var problem: Text? = none

  // The form may be open for days, or while another tab begins the log.
  task keep_the_date_fresh {
    restart on usual_date()

    if not @piece.is_date_typed { @piece.draft.owned_since = usual_date() }
  }

  fn add() {
    // Adding a piece leaves the log alone.
    claim never uses Storage.set except [store.change_beside_log]

    @problem = @piece.draft.problem(clock.today)
    if @problem is not none {
      @notice = ""
    } else if not presses.is_repeat(@last_addition, @piece) {
      details = @piece.draft.finished()
      store.add(details)
      @notice = report_of_adding(details.name)
      @piece = next_piece(@piece.draft)
      @last_addition = presses.leaving(@piece)
    }
  }

  <PieceForm
    title="Add a piece"
    close_label="Close"
    submit_label="Add to wardrobe"
    draft={edit @piece.draft}
    problem={@problem}
    notice={@notice}
    on.choose_kind={@piece.draft.guess_again(value, @piece.corrected)}
    on.correct={@piece.corrected.push_unique(value)}
    on.type_date={@piece.is_date_typed = true}
    on.invalid={@notice = ""}
    on.submit={add()}
    on.close={@is_open = false}
  />
}

fn report_of_adding(name: Str) -> Text {
  owned = store.wardrobe.count_named(name)
  tally = if owned > 1 { " You now have {owned}." } else { "" }
  if store.is_unsaved {
    "{name} is on show, but isn't saved.{tally}"
  } else {
    "Added {name}.{tally} Add another, or close this."
  }
}
