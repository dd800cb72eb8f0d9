// What the page shows until there are some clothes in it.
import ../parts/drawing { Sketch }
import ../rules/fabric { Color, Pattern }
import ../rules/kinds { Kind }
import ../store
import ./adding

const on_the_line: List<(Kind, Color, Pattern)> = [
  (:skirt, :green, :plain),
  (:tee, :white, :striped),
  (:jeans, :blue, :plain),
  (:sweater, :rust, :plain),
  (:dress, :navy, :dotted),
  (:blouse, :mustard, :plain),
  (:coat, :camel, :plain),
]

pub view Welcome() {
  <div class="welcome">
    <div class="clothesline">
      for i, (kind, color, pattern) in on_the_line key i {
        <div class="pegged"><Sketch kind={kind} color={color} pattern={pattern}/></div>
      }
    </div>
    <h1>"What do you " <em>"actually"</em> " wear?"</h1>
    <p class="lead">
      "Tap your outfit each morning. In a few weeks you'll know what to buy, what to let go, and when to do the laundry."
    </p>
    <div class="row">
      <button class="primary" on.click={adding.open()}>"Add my first piece"</button>
      <button on.click={store.open_sample()}>"Look around a sample"</button>
    </div>
    <ul class="promises">
      <li>
        <h2>"What holds it together"</h2>
        "See the pieces that most outfits depend on, and those that have lost every partner."
      </li>
      <li>
        <h2>"What you pass over"</h2>
        "A day only counts against a piece if it was clean, in season and right for the day."
      </li>
      <li>
        <h2>"When laundry gets urgent"</h2>
        "Know which morning you'll run out of work outfits, before that morning comes."
      </li>
    </ul>
    <p class="muted">"Everything stays in this browser. There's no account."</p>
  </div>
}
