# What I Actually Wear

A daily outfit log. It finds the clothes that hold a wardrobe together, those that are passed over despite every chance, and the day when laundry becomes urgent. It's a web page with no server, and keeps everything in the browser. It's written in Stet, whose pages are experimental and have mostly been tried in Chromium.

Add your clothes, or look around the sample first. Then:

- **Today** is where you tap the weather, the occasion and your outfit, or take one of up to three suggestions, or let "Finish the look" add to what you've tapped, and note a laundry day, a load or a stain.
- **Calendar** shows a month of outfits. Tap a day to fill it in or correct it.
- **Wardrobe** has each piece's wears, passes and cost per wear. A piece's own screen shows why each day did or didn't count, and what removing it would cost, and sends it to the cleaner's.
- **Insights** shows what many outfits depend on, what you keep passing over, what has lost its partners, and which tops go with which bottoms.
- **Laundry** says when the work outfits run out, what's in the basket and what's at the cleaner's, and takes today's load.
- **Settings** has your workdays, hemisphere and currency, and backups.

To run it, you need Node 22.15 or later, and Chromium for some of the tests.

    stet run --watch    # serves it at http://127.0.0.1:8080
    stet test
    stet prove
    stet release        # writes site/dist, whose host has to answer each screen's address with index.html

## The rules, and what's proved

These are proved for every wardrobe and log, by the claims in site/src/rules. They go by what's saved, such as each piece's "Owned since", and a day counts as having an outfit once one piece is tapped. Later sections give the details of each rule.

Passes and cleanliness (usage.stet, garment.stet, log.stet, loads.stet, trips.stet, wardrobe.stet):

- **A garment is never counted as passed over while it was dirty, out of season or not yet owned,** nor while it was stained or at the cleaner's.
- It's passed over on exactly the days when you logged an outfit without it, though it was owned, at home, clean, in season and right for the weather and the occasion. The day when it was bought or came back, from the cleaner's or from a removal of a night or more, doesn't count. The reason that's given for not counting a day is true.
- A garment is owned on every day except those before it was bought and those when it stood removed.
- It's dirty exactly when it's had that day's wears per wash, or has been stained, since it was last washed or came back from the cleaner's. A load washes all that's in it. A laundry day washes all but what you have on and what skips the laundry that day.
- **Changing wears per wash alters no earlier day's answer for the piece,** unless it was always so. A new number holds for every day from that of the change, and one that was always so holds for every day.
- "Lights" and "Darks" pick just the pieces that are described below, out of those that the screen offers.
- A trip to the cleaner's is refused for just the reasons below, and no piece is on two trips in one day. A stain can be marked on just the days when the piece could be logged. Noting a trip or a stain changes nothing else that's saved, and removing a piece or bringing it back keeps both.

Suggestions (ideas.stet):

- **A suggested outfit has only clean pieces, and covers every needed layer.** Each piece is also owned, not at the cleaner's, in season and suitable. If such an outfit can be made, one is suggested.
- "Finish the look" keeps that rule, even for the pieces that you've tapped. It has all of those, and names just the rest as added. Each added piece covers a needed layer that yours don't.
- It answers exactly when you've tapped something and lack a layer, with an outfit if there could be one. Otherwise it gives just the tapped pieces that can't be suggested, or just the layers that nothing could fill.

Removing and undoing (wardrobe.stet, undo.stet):

- **Removing a garment keeps all past outfits intact.** The log doesn't change, nor do any garment's details or the earlier days on which it was owned. Every piece of a logged outfit can always be looked up, and outfits up to the day of the removal can still be logged or corrected.
- Undo puts back just the pieces that it remembered, even one that has since been removed, and changes nothing else. It does nothing unless the day still has just the pieces that "Clear" or "Wear this" left.

Figures (usage.stet, garment.stet, partners.stet):

- Wears are the logged days that have the garment, and cost per wear is its price over those, to the nearest cent.
- "Passed over" lists just the kept pieces with five or more passes since they were last worn, with the most first.
- A piece's partners are listed once each, with the right number of days together and the most frequent first.
- A kept piece has "lost every partner" exactly when it has had some and all are removed, and is "down to one partner" exactly when one is left. The pieces that a removal would leave with none are just those whose last partner it is.
- Each different outfit is counted once, in the total and for each piece in it. "Holding it together" lists just the kept pieces that are in two or more, with the most needed first.

The forecast (forecast.stet). All of this supposes that the weather holds and that you follow its plan. It looks no further than the first workday with no outfit, and its advice is about laundry days, so a load may help where it says that no wash would.

- The plan has one outfit for each workday that has none logged, until they run out or four weeks are up. Each covers every needed layer, with pieces that are owned, not at the cleaner's, in season, suitable and still clean. On the day that they run out, no outfit could be made from what's left.
- The plan is the one that goes by your taste, unless another that it tries lasts longer. It isn't always the longest possible.
- If the outfits run out after today, "Do laundry by" is the last day when a laundry day would leave you an outfit for that morning. One is named whenever there is one.
- If they've run out today, it rightly tells whether the washing that you've noted would leave an outfit for such a day, and whether adding a laundry day would.
- It calls for a red warning in just the two cases that are given below, and never when you'd lack a layer even with everything clean. While it doesn't, any laundry day that's advised is after tomorrow.

These are proved of the page's buttons and fields, under Stet's experimental model of pages (app.stet, store.stet):

- Adding, editing, removing or bringing back a piece leaves the log as it was, and so does changing a setting, a stain or a trip.
- Only Today, and Laundry's switch and load, can edit the log. Each edit is to one day, and touches no garment. A load's buttons and field change nothing of that day but its load.
- Erase and Restore, which replace the whole wardrobe, go ahead only after a yes, and so does canceling a trip.
- The save that's written for "Finish the look" only adds pieces to the outfit, and leaves the rest of the day alone. That its "Wear this" uses that save is only tested.

### Where the proofs stop

The proofs take some facts as given: a day's month and weekday, which layers a weather needs, which a kind covers, which months make a season, and which shelves are partners. Claims state the covered layers and the seasons a second time, and say which layers must be needed. The tests' plain model has its own copy of the layers and the partners.

These are only tested:

- **All that the screens show,** including which tiles a day offers, the forecast's words and color, mild weather's addition, the threads between tops and bottoms, and that "Finish the look" is only there today.
- **That each button and form saves the right piece, day and details.** That includes the date that the form gives a new piece, on which its passes depend, how a price is read, and which presses add a piece or note a trip. It includes that an edit's wears per wash count from today unless the box is ticked. It also includes that "Finish the look" logs nothing until it's tapped, and that "Clear" and "Wear this" leave the load alone.
- **Undo's part on the page:** that it remembers the right outfit, and when it's offered and withdrawn, as after an erase or a restore.
- **Saving:** keeping your wardrobe in the browser, keeping the sample apart, and sharing changes between tabs. That includes that the page says so whenever a change isn't saved, that a yes is refused once another tab has changed what it was about, and that older wardrobes give the answers that they did.
- **Choices:** which pieces the suggestions, "Finish the look" and the forecast prefer, the figures that the suggestions quote, and what "Even after a wash" names.
- That a load, a stain or a trip changes no other piece's cleanliness or passes.
- That following each morning's new plan brings red on the eve of your last chance to wash.

A saved wardrobe or a backup is checked as it's read. It's refused if its days are out of order, an outfit or a load has a piece that doesn't exist, or a piece's trips overlap or end before they begin. Saved text that's refused can be downloaded from Settings until you erase everything.

### How it's tested

closets.tests generates wardrobes whose pieces are removed, away, not yet bought, unsuitable or about to go out of season, and over half of which have loads, stains or trips. About half have changes of wears per wash. Their passes, runs, partners, outfits, threads, suggestions, finished looks, darks and forecasts are compared with a plain model that calls none of the rules. The forecast is also compared with the longest that any plan could last, for clean clothes that suit every day, and for partly worn dresses or separates on a laundry morning or before a change of season. The page tests read back figures that were worked out by hand, and some have two tabs at work at once. One makes each kind of change with the storage full or not, and expects the warning just when a backup differs from what's stored. Others measure in Chromium that "Finish the look" is in view and moves no tile.

## Loads, stains and the cleaner's

- A load is the pieces that you washed on one day, and can have any that you could log then, even one that skips the laundry. It runs that night, so it leaves that day's passes and suggestions alone. Its pieces start the next morning clean, with all their wears ahead, even one that you had on. A day can have a load and "Laundry day", and neither changes the other. The calendar marks both, and counts the day as one wash.
- "Lights" and "Darks" add the pieces of those colors that have a wear or a stain to wash out, apart from what you have on, what skips the laundry and what's at the cleaner's. Gray, white, cream, camel, pink, lilac, sky blue and mustard are lights.
- A stained piece is dirty from the day of its mark, whatever its wears, until a wash takes it that day or later. A stain isn't a wear. A laundry day never takes what you have on, or what skips the laundry.
- A piece is at the cleaner's from the day when it's sent until the day before it's back. It's still yours and can be logged, but it's never suggested, planned or passed over, and no wash brings it back. It comes back in the morning, clean and with all its wears ahead. It can be suggested that day but isn't passed over, and that day's wear or stain counts.
- A trip is refused if a date hasn't come yet, if it's back before it was sent, if the piece wasn't yours on the day of sending, or if it shares a day with another of that piece's trips, counting the days of return. Any trip can be canceled, after a question that names its dates.
- On a piece's screen, a press of "Send to the cleaner's" or "It's back" does nothing if it comes less than a second after one that was taken, with the form unchanged. On Laundry each piece has its own "It's back", which goes once it's pressed, and a double tap doesn't reach the next piece's.
- The forecast counts all of these, and never supposes a return or a further load. Its advice is about a laundry day, and never asks for one that wouldn't help or that today's load has made needless. For the red warning, "if everything were clean" includes what's stained or at the cleaner's.
- "Clear", "Wear this", Undo and removing a piece leave these notes alone.

The ticket left these open:

- A day's load and stains are below its tiles. A mark is taken back on the day when it was made, and the list of pieces says which day that was. "Lights" and "Darks" go by how things stood that morning, with that day's stains, so what they add stays in the load if you put it on afterward. Like the laundry switch, a load saves its day's weather and occasion as they then stand.
- The form for a sending takes a day of return too, so that you can fill in a trip before one that's already noted. A trip can end on the day when it began. A piece isn't yours on the day of its removal, so it can't be sent then. Laundry lists only kept pieces, and a removed one's trip can be ended on its own screen.
- Moving "Owned since" past a load, a stain or a trip leaves the note as it is, and it can still be taken back.
- A piece's chart shows a stained day as "In the laundry", and a day of return that would have been a pass as "Back from the cleaner's". A day with no outfit stays blank, even during a trip. A tile says "At the cleaner's" before "Stained", and either of those before "Out of season".
- If the outfits have run out today, "Even after a wash" names what you'd lack after today's load and a laundry day. "Today's wash is ready tomorrow" means that the washing you've noted is enough, and otherwise you're asked to do laundry.

## Finish the look

- When today's outfit has a piece in it but lacks a layer that the weather needs, "Finish the look" suggests the rest. It has every piece that you've tapped, and adds pieces only for the missing layers. It chooses them as "A safe bet" does, starting from your pieces, so it favors what you've most often worn with those.
- It pictures the outfit and names what it adds, and follows each change to the outfit, the weather and the occasion. It logs nothing until you tap its "Wear this". That takes nothing out, so there's no Undo.
- It isn't there when you've tapped nothing, when every layer is covered, or on an earlier day. If you have nothing clean and right for a missing layer, a line in its place names the layer.
- One rule holds for every suggestion, so it offers nothing if you've tapped a piece that isn't clean, owned, at home, in season and suitable. The line names each such piece with the reason on its tile.
- It's in the mirror, which stays in view, and no tile moves when it comes or goes. On a phone it's part of the mirror's bar, which is taller while it's there. Tab reaches it after "Clear".

The ticket left these open:

- A piece that it adds may double a layer that you have on, but only if every choice for the missing layer would. So a sweater goes over your T-shirt if there's no other warm layer, and a dress goes with your skirt if there's no other top.
- If another tab has meanwhile added to the outfit, its "Wear this" keeps those pieces too.

## Changing wears per wash

- A change of wears per wash, including to or from blank, counts from the day when you save it. Earlier days keep their answers, even if you fill them in later, and wears since the last wash still count. The day's last change stands.
- Ticking "It was always so" applies the number in the form to the whole log, in place of any earlier ones. The box is in every edit, and starts unticked.
- Backups keep these changes. A wardrobe or a backup from before there were any has had its numbers all along.

The ticket left these open:

- A laundry day goes by its own day's number. So a piece that used to skip the laundry has every wear since its last load or cleaning, and may be dirty as soon as you give it a number.
- If the clock has gone back, a change also replaces any that are dated after today.

## When a save fails

- While anything is unsaved, as when the browser's storage is full, every screen says "Your changes aren't saved" and points to a backup, which has those changes. The line can't be dismissed, and goes once a save works. Each change tries again, and saves the earlier ones with it.
- Meanwhile the mirror says "Not saved" in place of "Logged", and neither an addition nor a restore is reported as saved.

The ticket left these open:

- The line takes the title's place in the top bar, so it stays in view, covers no control and moves no tile. The form for a piece hides that bar, so it has the line too.
- Only the tab that has the unsaved changes says so. If another tab saves meanwhile, this one never saves over that, and its line stays. Download a backup there before reloading it.
- The line stays while you look around the sample. It also comes if the sample can't be saved, until you leave that.

## What was decided where the brief is silent

- A day has one outfit, and each tap is saved at once. A day with no outfit counts against nothing. The weather starts as that of the last day in the log.
- A garment is dirty once it's had its wears per wash. A laundry day washes everything except what you have on and what skips the laundry, and the wash is ready the next morning. What you have on keeps its wears, and gains that day's. You can still log a dirty or unsuitable piece, since the log is of what you did wear.
- Every outfit needs a top, a bottom and shoes. Cool weather adds a warm layer, rain adds a coat, and cold adds both. A dress is a top and a bottom, and a sweater is a top and a warm layer.
- Each press of "Add to wardrobe" adds a piece, unless it comes less than a second after an addition with the form unchanged. If you then have several of that name, the form says how many. That count ignores capitals and removed pieces.
- A price can have your currency's sign before or after it, and no other's. That's the sign that the page writes, such as "CA$" or "SEK", or the one that's used at home, such as "$" or "kr". The field drops it as you leave.
- Choosing a kind fills in its usual wears, seasons, weather and occasions, apart from any that you've set for this piece. After an addition the form keeps them for another of the same kind, and another kind starts afresh.
- A new piece is dated the day when it's added, unless you type another date. If no earlier day has an outfit, it has no date, and counts as yours from the start. That includes your first morning, since the form says what a blank "Owned since" means. A date that you type is for that piece alone, and after each addition the form has the date that a freshly opened one would.
- Seasons are three whole months each. Changing the hemisphere, or any of a garment's details but its wears per wash, recounts the whole log, so a mistake can be put right.
- The log has no times, so a piece is never passed over on the day when it's bought or brought back, though it can be worn and suggested then. A removal that's undone on the same day changes nothing.
- A piece is listed under "Passed over" after five chances in a row.
- An outfit that "depends on" a piece is a different combination that you've logged and still have all of. It has to cover top and bottom, and its coat is ignored.
- Partners have been worn together. A top's are bottoms and dresses, a bottom's are tops and dresses, a dress's are shoes, and anything else's are tops, bottoms and dresses.
- The forecast looks four weeks ahead. It supposes that the weather holds, that work clothes are kept for workdays, and that you'd wear any that suit, so you may well run out sooner.
- The plan goes by your taste, unless one or both of two rules make it last longer. On a laundry morning before you've dressed, it takes what has had the fewest wears since its wash. When the season changes within the four weeks, it first uses what's about to go out of season. A rule that gains a day is followed for every layer, but a piece that's never washed is never kept back. Suggestions follow neither rule.
- The plan isn't always the longest possible, since the rules choose one layer at a time. A cleverer one can last longer when a dress or a sweater competes with separate pieces, when the two rules disagree for different layers, when you could wear something that's in today's load before it's washed, or when the log already has a purchase, a removal or a wash on a later day. Say that on a laundry morning you have a clean T-shirt of one wear, and a dress and a skirt of three, worn once and twice. The plan starts with the dress and lasts three workdays, where starting with the other two gives four.
- "Do laundry by" goes by the plan that's shown, so it may be days before the outfits run out. If no wash would leave an outfit, "Even after a wash" names what you'd still lack after the one that helps most.
- The warning is red in just two cases. One is that the outfits run out today, tomorrow or the day after, and you'd have one for that day if everything were clean, even if no wash fits the plan. The other is that the last day to do laundry is today or tomorrow, however far off they run out. So it isn't red when you'd lack a layer even with everything clean, and since the forecast stops at such a day, it says nothing yet of a wash that's needed for a later one. With no workdays there's no warning.
- When "Even after a wash" names nothing but a coat or a warm layer, Laundry adds mild weather's headline and advice, labeled "In mild weather". If mild weather's warning is red, so is that addition, and Today shows it too, in up to two lines that move no tile. The chosen weather's own plan and warning stay as they are.
- "Clear" and "Wear this" don't ask first. When either takes at least one piece out of the outfit, "Undo" is offered. It puts back exactly the pieces that the day had before that tap, even any that you've since removed or given a later date, and leaves the weather, the occasion and the laundry switch as they now are. It goes back one step. The button is in the mirror, which stays in view on a phone. It takes the focus after "Clear". Ctrl+Z or ⌘Z undoes too, from any of the day's controls but the two that you type in.
- Undo doesn't time out. It's offered until you use it, change that day's outfit again or leave that day's screen, as you also do by a reload, by leaving the sample, or when Today moves on at midnight. It changes nothing once another tab has changed that day's outfit, or erased or replaced the wardrobe. To tell a restore from an edit, the browser keeps a count of erases and restores beside the wardrobe. A tab that was frozen while another changed the outfit and then changed it back can't tell, and still undoes its own tap.
- A yes to Remove, Erase, Restore or canceling a trip does nothing if another tab has meanwhile changed the piece, the trip or the wardrobe that it was about, and the page says so.
- An address whose month or day can't be read, or is in the year 0, shows this month or today.
- A removed garment is never deleted. It can be brought back, and isn't blamed for the days when it was gone. It leaves Today at once unless you have it on, and from the next day you can add it to the outfit of the day when it went.

## Limits that stay

The owner has chosen to keep these. The sections above give two more: "Finish the look" may refuse an ordinary beginning or double a layer, and the plan isn't always the longest.

- "Even after a wash" means after a laundry day, though the screen doesn't say so. A load may still help, as with stained shoes or your only trousers.
- One tapped piece counts as the day's whole outfit. If you tap only your shoes, the forecast uses up no shirt today, so its advice may be a day late, and your clean tops each gain a pass.
- Undo goes back one step. If you press "Wear this" on two suggestions in turn, it gives back the first, and the outfit that you tapped is lost.
- A piece that's added on the log's first day has no date, so it can be passed over that day even if you bought it that evening. Type its date to prevent that.
- A dress's only partners are shoes, which Insights doesn't say. So it can list a dress as having lost them all while you still have the blazer that you wore it with, and other shoes.
- For up to half a minute after the computer wakes, "Today" may still be yesterday, as the date under it shows. A tap or an edit then counts for yesterday, and Undo goes when the page moves on.

## The code

site/src/rules has plain values and functions, with some lemmas in its proofs/. store.stet saves them, screens/ has the screens and their larger pieces, and parts/ has what they share.

It uses Stet's look, data table, dialogs, toasts, tooltips, shortcuts, icons, file button, and the combobox's MultiSelect for loads and stains. It leaves out three parts where they might have fitted. Tabs: each screen has its own address, so they're links. MultiSelect, for the other choices: none has more than seven options, and chips show them all for one tap each. extra/undo: Undo is one step, for one day's outfit, and has to be checked against what another tab has saved, which a history of whole values would overwrite. Nor is Undo a toast's button, since a toast can be dismissed, and one that stayed would cover the mirror on a phone.
