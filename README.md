# What I Actually Wear

This is a daily outfit log, for anyone who wants to know what she really wears before she buys or discards clothes. You tap your outfit each morning and note when you do laundry. The page then finds the clothes that hold your wardrobe together, those that you pass over despite every chance, and the day when laundry becomes urgent. It has no server, and keeps everything in the browser.

- **Today** is where you tap the weather, the occasion and your outfit, or take a suggestion, and note a laundry day, a load or a stain.
- **Calendar** shows a month of outfits. Tap a day to fill it in or correct it.
- **Wardrobe** has each piece's wears, passes and cost per wear. A piece's own screen shows why each day did or didn't count and what removing it would cost, and sends it to the cleaner's.
- **Insights** shows what many outfits depend on, what you keep passing over, what has lost its partners, and which tops go with which bottoms.
- **Laundry** says when the work outfits run out, what's in the basket and what's at the cleaner's, and takes today's load.
- **Settings** has your workdays, hemisphere and currency, and backups.

## Running it

The page is written in Stet, whose pages are experimental and have mostly been tried in Chromium. You need Stet, Node 22.15 or later, and Chromium for some of the tests.

    stet run --watch    # serves it at http://127.0.0.1:8080
    stet test
    stet prove
    stet release        # writes site/dist, whose host has to answer each screen's address with index.html

## A first morning

Start with an empty wardrobe, as a private window has. This works on any date, and prices are shown as a browser in US English writes them.

1. Press "Add my first piece". Shirt and sky blue are already chosen, so type 40 as the price and press "Add to wardrobe".
2. Choose Blouse and press "Add to wardrobe" again. Do the same for Trousers and for Flats, and press "Close".
3. Open Settings, which is the gear at the top, and turn on Sat and Sun. Every day is now a workday, so it doesn't matter which day this is.
4. Open Today, and tap "Sky blue shirt", "Sky blue trousers" and "Sky blue flats". The mirror, which pictures your outfit, says "Logged. Every layer is covered."
5. Open Wardrobe. The shirt has one wear, and costs $40.00 per wear. The blouse has been passed over once, since it was clean and right for the day and you left it.
6. Open Laundry. The shirt is in the basket, and the blouse will only last for tomorrow. So the red headline says "Work outfits run out" and names the day after that, and the advice is "Do laundry by tomorrow."

To see months of outfits without typing them in, press "Look around a sample" on the first screen or in Settings. The sample is kept apart from your own wardrobe.

## The rules that must always hold

1. **A piece is never counted as passed over while it was dirty, out of season or not yet owned,** nor while it was stained or at the cleaner's.
2. **A suggested outfit has only clean pieces, and covers every needed layer.** Each piece is also owned, not at the cleaner's, in season and suitable. That goes for "Finish the look" too, even for the pieces that you've tapped.
3. **Removing a piece keeps all past outfits intact.** The log doesn't change, nor do any piece's details or the earlier days on which it was owned. Every piece of a logged outfit can always be looked up, and outfits up to the day of the removal can still be logged or corrected.
4. **Changing wears per wash alters no earlier day's answer for the piece,** unless you say that it was always so.

## The other rules

### Adding and editing pieces

- Choosing a kind for a new piece fills in its usual wears, seasons, weather and occasions, apart from any that you've set for this piece. After an addition the form keeps them for another of the same kind, and another kind starts afresh.
- Each press of "Add to wardrobe" adds a piece, unless it comes less than a second after an addition with the form unchanged. If you then have several of that name, the form says how many. That count ignores capitals and removed pieces.
- A new piece is dated the day when it's added, unless you type another date. If no earlier day has an outfit, as on your first morning, it has no date and counts as yours from the start. A typed date is for that piece alone, so after each addition the form has the date that a freshly opened one would.
- A price can have your currency's sign before or after it, and no other's. That's the sign that the page writes, such as "CA$" or "SEK", or the one that's used at home, such as "$" or "kr". The field drops the sign as you leave it.
- A change of wears per wash, including to or from blank, counts from the day when you save it. Earlier days keep their number, even if you fill them in later, and wears since the last wash still count. The day's last change stands, and if the clock has gone back, it also replaces any that are dated after today.
- Ticking "It was always so" applies the number in the form to the whole log, in place of any earlier ones. The box is in every edit, and starts unticked.
- Changing any other detail, or the hemisphere, recounts the whole log, so a mistake can be put right. Moving "Owned since" past a load, a stain or a trip keeps that note, which can still be taken back.

### Owning and removing pieces

- A piece is owned on every day except those before it was bought and those when it stood removed. It isn't yours on the day of its removal, though it can be in that day's outfit.
- A removed piece is never deleted, and can be brought back. It keeps its loads, stains and trips either way. A removal that's undone on the same day changes nothing.
- A removed piece leaves Today at once unless you have it on. From the next day you can add it to the outfit of the day when it went.

### Logging a day

- A day has one outfit, and each tap is saved at once. The weather starts as that of the last day in the log. You can log a piece that's dirty, unsuitable or at the cleaner's, since the log is of what you did wear.
- Every outfit needs a top, a bottom and shoes. Cool weather adds a warm layer, rain adds a coat, and cold adds both. A dress is a top and a bottom, and a sweater is a top and a warm layer. Seasons are three whole months each.
- A tile gives one reason why its piece isn't ready. It says "At the cleaner's" before "Stained", and either of those before "Out of season".
- An address whose month or day can't be read, or is in the year 0, shows this month or today.

### Undo

- "Clear" and "Wear this" don't ask first, and touch no load, stain or trip. When either takes at least one piece out of the outfit, "Undo" is offered.
- Undo puts back exactly the pieces that the day had before that tap, even any that you've since removed or given a later date. It changes nothing else, so the weather, the occasion and the laundry switch stay as they now are.
- Its button is in the mirror, which stays in view on a phone, and it takes the focus after "Clear". Ctrl+Z or ⌘Z undoes too, from any of the day's controls but the two that you type in.
- Undo doesn't time out. It's offered until you use it, change that day's outfit again or leave that day's screen. You also leave that by a reload, by leaving the sample, or when Today moves on at midnight.
- Undo does nothing unless the day still has just the pieces that the tap left, nor once another tab has erased or replaced the wardrobe. To tell a restore from an edit, the browser keeps a count of erases and restores beside the wardrobe.

### Clean and dirty

**A piece is dirty exactly when it's had that day's wears per wash, or has been stained, since it was last washed or came back from the cleaner's.** One whose wears per wash are blank skips the laundry, so only a stain makes it dirty.

- A **stain** counts from the day of its mark, and that night's wash can take it out. It isn't a wear. It can be marked on just the days when the piece could be logged, and is taken back on the day when it was marked, which the list of pieces names.
- A **laundry day** washes everything except what you have on and what skips the laundry that day. What you have on keeps its wears, and gains that day's. So a piece that used to skip the laundry has every wear since its last load or cleaning, and may be dirty as soon as you give it a number.
- A **load** is the pieces that you washed on one day. It can have any that you could log then, and washes them all, even one that you have on or that skips the laundry.
- Both kinds of wash run that night, so they don't affect that day's passes or suggestions. What they take starts the next morning clean, with all its wears ahead. A day can have both, and neither changes the other. The calendar marks both, and counts the day as one wash.
- "Lights" and "Darks" add to the load the offered pieces of those colors that have a wear or a stain to wash out, apart from what you have on, what skips the laundry and what's at the cleaner's. They go by how things stood that morning, with that day's stains, and what they add stays in the load if you put it on afterward. Gray, white, cream, camel, pink, lilac, sky blue and mustard are lights.
- A day's load and stains are below its tiles. Like the laundry switch, a load saves its day's weather and occasion as they then stand.

### The cleaner's

- A piece is at the cleaner's from the day when it's sent until the day before it's back. It's still yours, but no wash brings it back. It comes back in the morning, clean and with all its wears ahead, so that day's wear or stain counts.
- The form for a sending takes a day of return too, so that you can fill in a trip before one that's already noted. A trip can end on the day when it began.
- A trip is refused if a date hasn't come yet, if it's back before it was sent, if the piece wasn't yours on the day of sending, or if it shares a day with another of that piece's trips, counting the days of return.
- Any trip can be canceled, after a question that names its dates.
- On a piece's screen, a press of "Send to the cleaner's" or "It's back" does nothing if it comes less than a second after one that was taken, with the form unchanged.
- On Laundry each piece has its own "It's back", which goes once it's pressed, and a double tap doesn't reach the next piece's. Laundry lists only kept pieces, so a removed one's trip is ended on its own screen.

### Passes and other figures

- A piece is passed over on exactly the days when you logged an outfit without it, though it was owned, at home, clean, in season and right for the weather and the occasion. A day with no outfit counts against nothing.
- The log has no times, so the day when a piece was bought or came back, from the cleaner's or from a removal of a night or more, is never a pass. It can still be worn and suggested then.
- A piece's chart gives a true reason for each day that didn't count. It shows a stained day as "In the laundry", and a day of return that would have been a pass as "Back from the cleaner's". A day with no outfit stays blank, even during a trip.
- "Passed over" lists just the kept pieces with five or more passes since they were last worn, with the most first.
- A piece's wears are the logged days that have it, and its cost per wear is its price over those, to the nearest cent.
- An outfit that "depends on" a piece is a different combination that you've logged and still have all of. It has to cover top and bottom, and its coat is ignored. Each is counted once, in the total and for each piece in it. "Holding it together" lists just the kept pieces that are in two or more, with the most needed first.
- Partners have been worn together. A top's are bottoms and dresses, a bottom's are tops and dresses, a dress's are shoes, and anything else's are tops, bottoms and dresses. They're listed once each, with their days together and the most frequent first.
- A kept piece has "lost every partner" exactly when it has had some and all are removed, and is "down to one partner" exactly when one is left. The pieces that a removal would leave with none are just those whose last partner it is.

### Suggestions

- Today suggests up to three outfits, and at least one whenever one can be made.
- "Finish the look" is there just when today's outfit has a piece in it but lacks a layer that the weather needs. It keeps every piece that you've tapped, and adds pieces only for the missing layers. It chooses them as "A safe bet" does, starting from your pieces, so it favors what you've most often worn with those.
- It offers an outfit if there could be one. Otherwise a line in its place names each tapped piece that can't be suggested, with the reason on its tile, or else each layer that you have nothing clean and right for.
- It pictures the outfit and names what it adds, and follows each change to the outfit, the weather and the occasion. It logs nothing until you tap its "Wear this". That takes nothing out, even what another tab has meanwhile added, so there's no Undo.
- It's in the mirror, which stays in view, and no tile moves when it comes or goes. On a phone it's part of the mirror's bar, which is taller while it's there. Tab reaches it after "Clear".

### The laundry forecast

- The forecast looks four weeks ahead, and stops at the first workday with no outfit. It counts the loads, stains and trips that you've noted, and never supposes a return or a further load. It supposes that the weather holds, that you follow its plan, that work clothes are kept for workdays and that you'd wear any that suit, so you may well run out sooner. With no workdays there's no warning.
- The plan has one outfit for each workday that has none logged. Each covers every needed layer, with pieces that are owned, not at the cleaner's, in season, suitable and still clean. On the day when they run out, no outfit could be made from what's left.
- The plan goes by your taste, unless one or both of two rules make it last longer. On a laundry morning before you've dressed, it takes what has had the fewest wears since its wash. When the season changes within the four weeks, it first uses what's about to go out of season. A rule that gains a day is followed for every layer, but a piece that's never washed is never kept back. Only the plan follows these rules, and suggestions don't.
- The advice never asks for a laundry day that wouldn't help, or that today's load has made needless. If the outfits run out after today, "Do laundry by" is the last day when one would leave you an outfit for that morning. It's named whenever there is such a day, and may be days before they run out.
- If they've run out today, "Today's wash is ready tomorrow" means that the washing you've noted would leave an outfit for such a day. Otherwise you're asked to do laundry, if adding that would.
- If no laundry day would leave an outfit, "Even after a wash" names what you'd still lack after the one that helps most. When they've run out today, that's what you'd lack after today's load and a laundry day.
- The warning is red in just two cases. One is that the outfits run out today, tomorrow or the day after, and you'd have one for that day if everything were clean and back from the cleaner's, even if no wash fits the plan. The other is that the last day to do laundry is today or tomorrow, however far off they run out. So it's never red when you'd lack a layer even with everything clean, and while it isn't red, any laundry day that's advised is after tomorrow.
- When "Even after a wash" names nothing but a coat or a warm layer, Laundry adds mild weather's headline and advice, labeled "In mild weather". If mild weather's warning is red, so is that addition, and Today shows it too, in up to two lines that move no tile.

### Saving, backups and other tabs

- Erase and Restore, which replace the whole wardrobe, go ahead only after a yes. A yes to those, to Remove or to canceling a trip does nothing if another tab has meanwhile changed the wardrobe, the piece or the trip that it was about, and the page says so.
- A saved wardrobe or a backup is checked as it's read. It's refused if its days are out of order, an outfit or a load has a piece that doesn't exist, or a piece's trips overlap or end before they begin. Saved text that's refused can be downloaded from Settings until you erase everything.
- A backup keeps each change of wears per wash. A wardrobe or a backup that records none has had its numbers all along.
- While anything is unsaved, as when the browser's storage is full, every screen says "Your changes aren't saved" and points to a backup, which has those changes. The line can't be dismissed, and goes once a save works. Each change tries again, and saves the earlier ones with it. Meanwhile the mirror says "Not saved" in place of "Logged", and neither an addition nor a restore is reported as saved.
- That line takes the title's place in the top bar, so it stays in view, covers no control and moves no tile. The form for a piece hides that bar, so it has the line too. The line stays while you look around the sample. It also comes if the sample can't be saved, until you leave that.
- Only the tab that has the unsaved changes says so. If another tab saves meanwhile, this one never saves over that, and its line stays. Download a backup there before reloading it.

## Limits

- One tapped piece counts as the day's whole outfit. If you tap only your shoes, the forecast uses up no shirt today, so its advice may be a day late, and your clean tops each gain a pass.
- A piece that's added on the log's first day has no date, so it can be passed over that day even if you bought it that evening. Type its date to prevent that.
- For up to half a minute after the computer wakes, "Today" may still be yesterday, as the date under it shows. A tap or an edit then counts for yesterday, and Undo goes when the page moves on.
- Undo goes back one step. If you press "Wear this" on two suggestions in turn, it gives back the first, and the outfit that you tapped is lost.
- A tab that was frozen while another changed the outfit and then changed it back can't tell, and still undoes its own tap.
- A dress's only partners are shoes, which Insights doesn't say. So it can list a dress as having lost them all while you still have the blazer that you wore it with, and other shoes.
- "Finish the look" may refuse an ordinary beginning, since it offers nothing to go with a piece that couldn't be suggested. It may also double a layer that you have on, but only if every choice for the missing layer would. So a sweater goes over your T-shirt if there's no other warm layer, and a dress goes with your skirt if there's no other top.
- "Even after a wash" means after a laundry day, though the screen doesn't say so. A load may still help, as with stained shoes or your only trousers.
- The forecast stops at a day when you'd lack a layer even with everything clean, so it says nothing yet of a wash that's needed for a later one.
- The plan isn't always the longest possible, since its rules choose one layer at a time. A cleverer one can last longer when a dress or a sweater competes with separate pieces, when the two rules disagree for different layers, when you could wear something that's in today's load before it's washed, or when the log already has a purchase, a removal or a wash on a later day. Say that on a laundry morning you have a clean T-shirt of one wear, and a dress and a skirt of three, worn once and twice. The plan starts with the dress and lasts three workdays, where starting with the other two gives four.

## What's proved

The claims in site/src/rules prove these rules for every wardrobe and log. They go by what's saved, such as each piece's "Owned since".

- The four rules that must always hold are proved, and so are the days on which a piece is owned and those for which new wears per wash count.
- When a piece is dirty or at the cleaner's is proved, with what each wash takes and what "Lights" and "Darks" pick from the offered pieces.
- A stain or a trip is refused for just the reasons given, changes nothing else that's saved, and outlasts a removal and a return. No piece is on two trips in one day.
- The figures and lists under "Passes and other figures" are proved, and the reason that's given for not counting a day is true.
- An outfit is suggested whenever one can be made. "Finish the look" answers just when you've tapped something and lack a layer. It keeps your pieces and adds only for the missing layers, or else gives just the pieces or the layers that stop it.
- Undo puts back just the pieces that it remembered, changes nothing else, and acts only if the day still has just those that the tap left.
- The forecast's plan has a whole, clean and suitable outfit for each workday until none can be made or four weeks are up, and goes by your taste unless another that it tries lasts longer. If you follow it, the day to do laundry is right, as is whether today's washing would be enough, and red is called for in just its two cases.

The claims in app.stet, store.stet and the screens prove these of the page's buttons and fields, under Stet's experimental model of pages.

- Adding, editing, removing or bringing back a piece leaves the log as it was, and so does changing a setting, a stain or a trip.
- Only Today, and Laundry's switch and load, can edit the log. Each edit is to one day, and touches no piece. A load's buttons and field change nothing of that day but its load.
- Erasing, restoring and canceling a trip go ahead only after a yes.
- The save that's written for "Finish the look" only adds pieces to the outfit, and leaves the rest of the day alone. That its "Wear this" uses that save is only tested.

The proofs take some facts as given: a day's month and weekday, which layers a weather needs, which a kind covers, which months make a season, and which shelves are partners. Claims state the covered layers and the seasons a second time, and say which layers must be needed. The tests' plain model has its own copy of the layers and the partners.

## What's only tested

- All that the screens show is only tested, including a day's tiles and their reasons, the forecast's words and color, mild weather's addition, the threads between tops and bottoms, and that "Finish the look" is only there today.
- Only tests check that each button and form saves the right piece, day and details. That includes a new piece's date, on which its passes depend, how a price is read, which presses add a piece or note a trip, that an edit's wears per wash count from today unless the box is ticked, that "Finish the look" logs nothing until it's tapped, and that "Clear" and "Wear this" leave the load alone.
- Only tests check that Undo remembers the right outfit, and when it's offered and withdrawn.
- Only tests check saving: the browser's storage, the sample, other tabs, older wardrobes, the warning that a change isn't saved, and that a yes is refused after another tab's change.
- Only tests check which pieces the suggestions, "Finish the look" and the forecast prefer, the figures that the suggestions quote, and what "Even after a wash" names.
- It's also only tested that a load, a stain or a trip changes no other piece's cleanliness or passes, and that following each morning's new plan brings red on the eve of your last chance to wash.

The rules' tests compare generated wardrobes, from rules/closets.tests, with a plain model that calls none of the rules. For simple wardrobes they also compare the forecast with the longest that any plan could last. The page tests read back figures that were worked out by hand, and some have two tabs at work at once, fill the storage, or measure the layout in Chromium. One follows "A first morning" on each day of the week and in each season.

## The code

Everything is under site/src.

- rules/ has plain values and functions, with their claims. rules/wardrobe/ has the ways to change a wardrobe, and rules/proofs/ has the longer specs and lemmas, which never run. A spec or a plain model may look like a copy of the code that it checks. Keep them apart, so that one slip can't change both.
- store.stet saves the wardrobe, and app.stet claims who may change it.
- screens/ has the screens and their larger pieces, and parts/ has what they share.
- The tests share three files of helpers. rules/examples.tests builds pieces and logs, scenes.tests has small wardrobes, and browsing.tests has what a test does in a tab and reads back from it.

The page uses Stet's look, data table, dialogs, toasts, tooltips, shortcuts, icons, file button, and the combobox's MultiSelect for loads and stains. It leaves out three parts where they might have fitted. It has links in place of tabs, since each screen has its own address. It has chips in place of MultiSelect for the other choices, since none has more than seven options and each then takes one tap. It doesn't use extra/undo, since Undo is one step for one day's outfit and has to be checked against what another tab has saved, which a history of whole values would overwrite. Nor is Undo a toast's button, since a toast can be dismissed, and one that stayed would cover the mirror on a phone.
