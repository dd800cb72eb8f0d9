# Reviews

## January 9, 2027, at ea8a952

One bug was found. Everything below was seen on the page, in Chromium or the simulated browser, with the clock at Monday, March 1, 2027.

### Bugs

**1. A new piece takes the "Owned since" of the piece added before it, and is counted as passed over on days before it was owned.**

- **Input.** Open the sample, and press "Add a piece". Name it "Old shirt", set "Owned since" to January 1, 2027, and press "Add to wardrobe". The form says "Add another". Choose Blouse, name it "New blouse", leave the date alone, and press "Add to wardrobe".
- **The right answer.** New blouse is dated March 1 and has no passes, as a piece does when the form is closed and opened first. README.md says "A new piece is dated the day when it's added, unless you type another date", and the date isn't among the details that it says the form keeps. editor.tests agrees: "What she typed was about the first piece". SPEC.md rules out a pass while a garment was not yet owned.
- **What it did.** The name and the price were cleared, but the date field kept January 1, and New blouse was saved with that. Wardrobe shows 55 passes, and Insights lists it under "Passed over" with "55 chances in a row · never worn". If the shirt's date is blanked, as the form's hint says to do for an old piece, the blouse gets no date either, and heads that list with 140.

### For the owner to decide

README.md allows each of these, but they could hurt.

1. **A missing coat hides an urgent wash.** With two shirts of one wear, trousers of ten, flats and no coat, log one shirt, the trousers and the flats. On a mild day Laundry is red, and says "Work outfits run out Wednesday. Do laundry by tomorrow." Tap Rainy, and it isn't red and speaks only of the coat, though the shirts still run out on Wednesday.
2. **"Even after a wash" is said when a load would cure it.** Stain your only flats, and it says "Even after a wash, you'd have no shoes". Put them in today's load, and the outfits last four weeks. With one pair of trousers of three wears, it says "Even after a wash, you'd have no bottom" for Thursday, and names no day to wash. By "a wash" it means only a laundry day, which the screen doesn't say.
3. **One tapped piece counts as a whole outfit.** With three clean shirts of one wear, the outfits run out on Thursday. Tap only the flats, and it says Friday, and "Do laundry by Thursday", which is a day too late if she wears a shirt today. If the day is left like that, a clean blouse also gains a pass, though no top was logged.
4. **"Finish the look" refuses some ordinary beginnings.** Add a cardigan with the form's own guesses, and tap it on a mild day. It says "Nothing is suggested to go with Navy cardigan (not for this day)." This is the question that README.md asks.
5. **It can put a dress over trousers.** With no other top, tapping the trousers gives "Adds Dress and Flats." Its "Wear this" has no Undo.
6. **The forecast can be a day short.** README.md's example of the T-shirt, the dress and the skirt does give three workdays where four are possible. That errs toward washing early.

### What else was tried, and held

- A backup of 200 pieces and five years of log, with loads, stains, trips, removals and returns, against a separate model written from README.md. The wears and passes of all 180 kept pieces matched, and so did which were ready today. The three suggestions and 20 finished looks had only ready pieces, and each look kept the tapped one. Restoring it and going through the screens took seconds.
- Two tabs sharing a finished look, a stain, a load, Clear and Undo, and then a backup, an erase and a restore, which gave back the same wardrobe.
- Backups that were doubled, nested, out of order, or had a wrong id or a bad trip, which were all refused. One with a byte order mark was accepted. A restore into full storage warns that it wasn't saved.
- Double taps on a phone, on "Finish the look" with a tile under it, and on a tile that it comes to cover. Each counted once.
- A trip that spans a removal and a return, and then canceling it. Huge and malformed prices and wears, markup and emoji in a name, and the years 0 and 9999 in an address.

It wasn't tried in any other browser, or on a real phone.
