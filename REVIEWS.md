# Reviews

## January 9, 2027, at ea8a952

One bug was found. Everything below was seen on the page, in Chromium or the simulated browser, with the clock at Monday, March 1, 2027.

### Bugs

**1. A new piece takes the "Owned since" of the piece added before it, and is counted as passed over on days before it was owned.**

- **Input.** Open the sample, and press "Add a piece". Name it "Old shirt", set "Owned since" to January 1, 2027, and press "Add to wardrobe". The form says "Add another". Choose Blouse, name it "New blouse", leave the date alone, and press "Add to wardrobe".
- **The right answer.** New blouse is dated March 1 and has no passes, as a piece does when the form is closed and opened first. README.md says "A new piece is dated the day when it's added, unless you type another date", and the date isn't among the details that it says the form keeps. editor.tests agrees: "What she typed was about the first piece". SPEC.md rules out a pass while a garment was not yet owned.
- **What it did.** The name and the price were cleared, but the date field kept January 1, and New blouse was saved with that. Wardrobe shows 55 passes, and Insights lists it under "Passed over" with "55 chances in a row · never worn". If the shirt's date is blanked, as the form's hint says to do for an old piece, the blouse gets no date either, and heads that list with 140.

### For the owner to decide

README.md allows each of these, but they could hurt.

1. **A missing coat hides an urgent wash.** With two shirts of one wear, trousers of ten, flats and no coat, log one shirt, the trousers and the flats. On a mild day Laundry is red, and says "Work outfits run out Wednesday. Do laundry by tomorrow." Tap Rainy, and it isn't red and speaks only of the coat, though the shirts still run out on Wednesday.
2. **"Even after a wash" is said when a load would cure it.** Stain your only flats, and it says "Even after a wash, you'd have no shoes". Put them in today's load, and the outfits last four weeks. With one pair of trousers of three wears, it says "Even after a wash, you'd have no bottom" for Thursday, and names no day to wash. By "a wash" it means only a laundry day, which the screen doesn't say.
3. **One tapped piece counts as a whole outfit.** With three clean shirts of one wear, the outfits run out on Thursday. Tap only the flats, and it says Friday, and "Do laundry by Thursday", which is a day too late if she wears a shirt today. If the day is left like that, a clean blouse also gains a pass, though no top was logged.
4. **"Finish the look" refuses some ordinary beginnings.** Add a cardigan with the form's own guesses, and tap it on a mild day. It says "Nothing is suggested to go with Navy cardigan (not for this day)." This is the question that README.md asks.
5. **It can put a dress over trousers.** With no other top, tapping the trousers gives "Adds Dress and Flats." Its "Wear this" has no Undo.
6. **The forecast can be a day short.** README.md's example of the T-shirt, the dress and the skirt does give three workdays where four are possible. That errs toward washing early.

### What else was tried, and held

- A backup of 200 pieces and five years of log, with loads, stains, trips, removals and returns, against a separate model written from README.md. The wears and passes of all 180 kept pieces matched, and so did which were ready today. The three suggestions and 20 finished looks had only ready pieces, and each look kept the tapped one. Restoring it and going through the screens took seconds.
- Two tabs sharing a finished look, a stain, a load, Clear and Undo, and then a backup, an erase and a restore, which gave back the same wardrobe.
- Backups that were doubled, nested, out of order, or had a wrong id or a bad trip, which were all refused. One with a byte order mark was accepted. A restore into full storage warns that it wasn't saved.
- Double taps on a phone, on "Finish the look" with a tile under it, and on a tile that it comes to cover. Each counted once.
- A trip that spans a removal and a return, and then canceling it. Huge and malformed prices and wears, markup and emoji in a name, and the years 0 and 9999 in an address.

It wasn't tried in any other browser, or on a real phone.

## January 9, 2027, a second review, at 9f02b20

No new bug was found. The code hasn't changed, so the one above is still open. This review looked at failed saves, the clock, the keyboard, other languages and Insights. Everything below was seen on the released page in Chromium, with the clock at Monday, March 1, 2027 unless it says otherwise.

### For the owner to decide

Each of these could hurt, worst first. README.md allows 2 to 5, and doesn't rule out the rest.

1. **Once "Your changes couldn't be saved" is dismissed, the page acts as if it were saving.** Block site data in the browser, add a piece, and press "Dismiss". Add two more, log an outfit, and restore a backup. It says "Logged" and "Restored 5 pieces and 2 logged days", with no further warning, and after a reload there's nothing. With full storage, the next morning's outfit gets no warning either. The warning only comes back after a save has worked or the page is reloaded.
2. **Trying two suggestions loses the outfit that she tapped.** Tap a T-shirt, a skirt and boots. Press "Wear this" on "A safe bet", and then on "Give it a chance". Undo gives back the safe bet, and is then gone.
3. **An edit makes passes of days that were spent in the laundry.** In the sample, change Blue oxford from one wear per wash to two, as she would on deciding to wash it less. Its 68 days "In the laundry" become 0, and its 52 passes become 120. The form doesn't say that an edit reaches back, and SPEC.md rules out a pass while a piece was dirty.
4. **A piece that's bought on the first day is passed over that day.** Start afresh, add a shirt, trousers and flats, and log them. Then add a blouse, as if bought that evening. It gets no date, and has a pass at once.
5. **Insights can say that a dress goes with nothing, when only its shoes have gone.** In the sample, remove Black flats. Wrap dress is listed under "All that you paired these with has gone", with "Only ever went with Black flats". She wore it with Navy blazer on February 24, and still has the blazer and three pairs of shoes. The screen doesn't say that only shoes count for a dress, and she may let it go on that advice.
6. **A trip is easy to spoil.** "Cancel" deletes a finished trip at one tap, with no question and no Undo, and its days become passes. And two quick presses of Enter on "Send to the cleaner's" send the piece and bring it back, so the sample's dirty Rust merino counts as clean. A double click or tap only sends it.
7. **For half a minute after a sleep, "Today" can be yesterday.** Log an outfit, and move the clock on a day with no change of focus or visibility, as a computer might on waking. "Wear this" then replaces Monday's outfit. Within 30 seconds the page moves to Tuesday and withdraws Undo, so Monday's outfit is lost. The date under the heading did say Monday. This was only seen with a simulated clock.

### What else was tried, and held

- 25 random wardrobes with removals, against a separate model. "Holding it together", the pieces with no partner or one, the costs per wear on Insights, the calendar's totals and the basket all matched.
- Killing the browser just after a tap, and just after an erase. The taps were kept, and the erased wardrobe stayed gone. A frozen tab, and one brought back by Back, both caught up with another tab's changes.
- With full storage, a backup has the taps that couldn't be saved, and they're saved at the next tap once there's room.
- Prices such as "12,50", "1.200" and "1,200" in English, German and French browsers, which were read rightly or refused. Editing a piece kept its price in Persian, Thai and Arabic ones too. Two-digit years and half-typed dates are refused.
- Flying east and west over the date line with the page open. It followed the new date, though not always at the first focus, and lost no entry.
- Double clicks and taps on a load's and a stain's options, a chip's ×, a calendar day, "It's back", "Remove it" and "Bring it back". Each counted once. Ctrl+Z worked from the weather, the occasion, the laundry switch and "Darks".
- The table's sorts and search, and the sample on seven dates around the ends of seasons and years.
- Twelve windows from 320 to 1,920 pixels wide, some with a phone on its side. "Finish the look" was in view, and the tapped tile didn't move.
- 400 pieces and ten years of log. Each tap and screen took under a third of a second.

It wasn't tried in any other browser, on a real phone or with a screen reader.
