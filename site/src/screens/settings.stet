// The workdays, the seasons and the currency, and backups.
import browser
import icons { Icon }
import json
import locale
import router
import uploads
import widgets/dialog
import widgets/toasts
import ../clock
import ../parts/choices { OneOf, SomeOf }
import ../rules/currency { Currency }
import ../rules/days { Hemisphere, date_of }
import ../rules/wardrobe { Wardrobe }
import ../store
import ./layout { Layout }

view Preferences() at "/settings" in Layout {
  live settings = store.wardrobe.settings

  <title>"Settings · What I Actually Wear"</title>
  <header><h1>"Settings"</h1></header>
  <div class="stack">
    <SomeOf
      legend="Workdays"
      options={[1, 2, 3, 4, 5, 6, 7]}
      chosen={@settings.workdays}
      on.choose={store.configure(it => it.workdays = copy value)}
    >
      view label(weekday) { {locale.weekday_name(weekday, short: true)} }
    </SomeOf>
    <OneOf
      legend="Winter is"
      options={Hemisphere.all}
      chosen={@settings.hemisphere}
      on.choose={store.configure(it => it.hemisphere = value)}
    >
      view label(hemisphere) {
        if hemisphere == :north { "December to February" } else { "June to August" }
      }
    </OneOf>
    <label style.max-width="12rem">
      "Currency"
      <select value={@settings.currency} on.change={store.configure(it => it.currency = value)}>
        for currency in Currency.all { <option value={currency.name}>{currency.code()}</option> }
      </select>
    </label>
  </div>
  <section>
    <h2>"Your data"</h2>
    if store.is_sample {
      <p class="muted">"Leave the sample to back up or restore your own wardrobe."</p>
    } else {
      <Backups/>
    }
  </section>
}

view Backups() {
  var problem = ""
  var offered: Wardrobe? = none
  var unread = store.unread_text()

  action read_backup(file: File) {
    skip if running

    @offered = json.try_decode<Wardrobe>((await Files.read_text(file)) else "")
    @problem = if @offered is none {
      "That file isn't a backup from this page, so nothing has changed."
    } else {
      ""
    }
  }

  // A question that the file's own handler asked would be withdrawn when the file field is reset.
  task ask_to_restore {
    run while @offered is not none

    backup = copy (@offered else return)
    shown = copy store.wardrobe
    if await dialog.confirm(
      "Restore this backup?",
      detail: "Its {size_of(backup)} will replace the {size_of(shown)} here.",
      accept: "Restore it",
      is_destructive: true,
    ) and replace_if_unchanged(shown, backup) {
      if store.is_unsaved {
        toasts.show("The backup's {size_of(backup)} are on show, but aren't saved.", kind: :warning)
      } else {
        toasts.show("Restored {size_of(backup)}.", kind: :success)
      }
    }

    @offered = none
  }

  action erase() {
    skip if running

    shown = copy store.wardrobe
    also = if store.unread_text() is none {
      ""
    } else {
      " So will the wardrobe that couldn't be read."
    }

    if await dialog.confirm(
      "Erase everything?",
      detail: "Your {size_of(shown)} will be gone for good.{also}",
      accept: "Erase it all",
      is_destructive: true,
    ) and replace_if_unchanged(shown, Wardrobe()) {
      store.erase_copies()
      router.push("/")
    }
  }

  if store.is_unsaved {
    <p class="danger">
      "This browser wouldn't take your latest changes, as when its storage is full. They'll be lost if you reload or close this tab, so download a backup, which has them all."
    </p>
  } else {
    <p class="muted">
      "Your wardrobe is kept in this browser alone. Download a backup now and then, or to move it to another device."
    </p>
  }
  <div class="row">
    <button
      disabled={store.is_unreadable and not store.is_unsaved}
      on.click={Files.download(
        File([json.encode(store.wardrobe)], "wardrobe-{date_of(clock.today)}.json")
      )}
    >
      <Icon name={icons.download}/>"Download a backup"
    </button>
    if @unread is some(text) {
      <button on.click={Files.download(File([text], "wardrobe-unread.json"))}>
        <Icon name={icons.download}/>"Download what couldn't be read"
      </button>
    }
    <uploads.FileButton
      accept=".json"
      multiple={false}
      on.files={for file in value { read_backup(file) }}
    >
      <Icon name={icons.upload}/>"Restore a backup"
    </uploads.FileButton>
    <button
      on.click={
        store.open_sample()
        router.push("/")
      }
    >
      "Look around a sample"
    </button>
    <button class="ghost danger" on.click={erase()}>"Erase everything"</button>
  </div>
  if not @problem.is_empty() { <p class="danger" role="alert">{@problem}</p> }
}

fn replace_if_unchanged(shown: Wardrobe, replacement: Wardrobe) -> Bool {
  store.replace_own(replacement, shown) catch _ {
    toasts.show(
      "Your wardrobe has changed in another tab, so it's been left as it is.",
      kind: :warning,
    )
    return false
  }

  true
}

fn size_of(wardrobe: Wardrobe) -> Text {
  days = wardrobe.log.entries.count(entry => entry.has_outfit())
  "{wardrobe.kept().size.with_noun("piece", "pieces")} and {days.with_noun("logged day", "logged days")}"
}
