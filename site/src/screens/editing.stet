// The form for changing a piece's details.
import ../clock
import ../parts/words
import ../rules/draft { Draft }
import ../rules/garment { Garment, Reach }
import ../store
import ./form { PieceForm }

// The piece that the form is open for, as it was when she pressed Edit.
var opened: Garment? = none

pub fn open(garment: Garment) { @opened = garment }

// The form starts afresh each time that it opens.
pub view Editing() {
  if @opened is some(garment) { <EditForm key={garment.id} before={garment}/> }
}

view EditForm(before: Garment) {
  var draft = Draft.of(before.details)
  var was_always_so = false
  var problem: Text? = none

  fn save() {
    // Editing a piece leaves the log alone.
    claim never uses Storage.set except [store.change_beside_log]

    @problem = @draft.problem(clock.today)
    if @problem is not none { return }
    if store.wardrobe.garments.get(before.id)?.details != before.details {
      @problem = "This piece has changed in another tab. Cancel, and edit it again."
      return
    }

    reach: Reach = if @was_always_so { :whole_log } else { :from(clock.today) }
    store.describe(before.id, @draft.finished(), reach) catch refusal {
      @problem = "You wore it on {words.short_date(refusal.day)}, so it was yours by then."
      return
    }

    @opened = none
  }

  <PieceForm
    title="Edit this piece"
    close_label="Cancel"
    submit_label="Save"
    draft={edit @draft}
    problem={@problem}
    on.choose_kind={@draft.kind = value}
    on.submit={save()}
    on.close={@opened = none}
  >
    view below_wears() {
      <div class="reach">
        <label>
          <input type="checkbox" aria-describedby="reach-hint" checked={edit @was_always_so}/>
          "It was always so"
        </label>
        <small id="reach-hint" class="muted">
          "A change of wears per wash counts from today. Tick this to apply the number to your whole log, in place of any earlier ones. Changing any other detail recounts the whole log."
        </small>
      </div>
    }
  </PieceForm>
}
