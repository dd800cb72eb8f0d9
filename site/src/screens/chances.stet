// A square for each day, which shows what became of a garment and so why its counts are as they
// are.
import ../clock
import ../parts/words
import ../rules/days { Day, weekday_of }
import ../rules/garment { Garment }
import ../rules/usage { Fate, fates }
import ../store

const weeks_shown = 26

pub view Chances(garment: Garment) {
  live all_fates = fates(store.wardrobe, garment)
  live by_day = Map.of(
    List.filled_by(@all_fates.size, i => (store.wardrobe.log.entries[i].day, @all_fates[i])),
    it => it,
  )
  live first_monday: Day = clock.today - weekday_of(clock.today) + 1 - 7 * (weeks_shown - 1)

  <section class="wide">
    <h2>"Every chance it had"</h2>
    <p class="muted">
      "It's only passed over on a day when it was already yours, clean, in season, and right for the weather and the occasion."
    </p>
    <ul class="key" aria-label="Days in the whole log">
      for fate in Fate.all if fate != :no_outfit {
        if fate is :at_cleaners | :just_back and garment.trips.all.is_empty() { continue }
        <li>
          <span class="square" data-fate={fate}></span>
          "{fate.label} "
          <strong>{@all_fates.count(it => it == fate)}</strong>
        </li>
      }
    </ul>
    <div
      class="squares"
      role="img"
      aria-label="The last {weeks_shown} weeks, with a square for each day"
    >
      for day in @first_monday..=clock.today {
        fate = @by_day.get(day) else :no_outfit
        <span
          class="square"
          data-fate={fate}
          data-tip="{words.short_date(day)}: {fate.label}"
        ></span>
      }
    </div>
    <div class="ends muted"><span>{words.short_date(@first_monday)}</span><span>"Today"</span></div>
  </section>
}
