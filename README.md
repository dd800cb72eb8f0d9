# What I Actually Wear

A daily outfit log. It finds the clothes that hold a wardrobe together, those that are passed over despite every chance, and the day when laundry becomes urgent. It's a web page with no server, and keeps everything in the browser. It's written in Stet, whose pages are experimental and have mostly been tried in Chromium.

Add your clothes, or look around the sample first. Then:

- **Today** is where you tap the weather, the occasion and your outfit, or take one of up to three suggestions, and note a laundry day.
- **Calendar** shows a month of outfits. Tap a day to fill it in or correct it.
- **Wardrobe** has each piece's wears, passes and cost per wear. A piece's own screen shows why each day did or didn't count, and what removing it would cost.
- **Insights** shows what many outfits depend on, what you keep passing over, what has lost its partners, and which tops go with which bottoms.
- **Laundry** says when the work outfits run out, and what's in the basket.
- **Settings** has your workdays, hemisphere and currency, and backups.

To run it, you need Node 22.15 or later, and Chromium for some of the tests.

    stet run --watch    # serves it at http://127.0.0.1:8080
    stet test
    stet prove
    stet release        # writes site/dist, whose host has to answer each screen's address with index.html

## The rules, and what's proved

These are proved for every wardrobe and log, by the claims in site/src/rules.

- **A garment is never counted as passed over while it was dirty, out of season or not yet owned.** It's counted on exactly the days when an outfit was logged without it, and it was owned, clean, in season and right for the weather and the occasion (usage.stet). A garment that's worn to its limit stays dirty until a laundry day on which you don't wear it (log.stet).
- **A suggested outfit has only clean pieces, and covers every needed layer.** Each piece is also owned, in season and suitable, and if such an outfit can be made, one is suggested (ideas.stet).
- **Removing a garment keeps all past outfits intact.** The log doesn't change, nor do any garment's details or the earlier days on which it was owned, and every piece of a logged outfit can always be looked up (wardrobe.stet).
- Wears are the logged days that have the garment, and cost per wear is its price over those, to the nearest cent.
- Each outfit in the laundry forecast covers every needed layer, with pieces that are owned and suit work.
- If the outfits run out after today, the day to do laundry by is the last one, from today on, when a wash leaves you an outfit for that morning, and one is named whenever there is one (forecast.stet). That's proved of the log as it would stand if you followed the plan. Working out that log, with the wash in it, is only tested.

Which layers a weather needs, which a garment covers, and which months make a season are tables that the proofs take as given, with a few claims of their own. It's also proved, under Stet's experimental model of pages, that Erase and Restore go ahead only after a yes.

The rest is only tested: the day when the outfits run out and the cleanness of the forecast's pieces, which pieces outfits depend on, finding partners, runs of missed chances, which suggestions are chosen, which presses add a piece, saving, and all that the screens show. The forecast is compared with the longest that any plan could last, within one season. After generated logs, its plan and its advice are also followed a day at a time in a plain model. The page tests read back figures that were worked out by hand.

## What was decided where the brief is silent

- A day has one outfit, and each tap is saved at once. A day with no outfit counts against nothing. The weather starts as that of the last day in the log.
- A garment is dirty once it's had its wears per wash. A laundry day washes everything except what you have on, and the wash is ready the next morning. What you have on keeps its wears, and gains that day's. You can still log a dirty or unsuitable piece, since the log is of what you did wear.
- Every outfit needs a top, a bottom and shoes. Cool weather adds a warm layer, rain adds a coat, and cold adds both. A dress is a top and a bottom, and a sweater is a top and a warm layer.
- Each press of "Add to wardrobe" adds a piece, unless it comes less than a second after an addition with the form unchanged. If you then have several of that name, the form says how many. That count ignores capitals and removed pieces.
- Seasons are three whole months each. Changing a garment's details or the hemisphere recounts the whole log, so a mistake can be put right.
- A piece is listed under "Passed over" after five chances in a row.
- An outfit that "depends on" a piece is a different combination that you've logged and still have all of. It has to cover top and bottom, and its coat is ignored.
- Partners have been worn together. A top's are bottoms and dresses, a bottom's are tops and dresses, a dress's are shoes, and anything else's are tops, bottoms and dresses.
- The forecast looks four weeks ahead. It supposes that the weather holds, that work clothes are kept for workdays, and that you'd wear any that suit, so take its day as the latest to expect.
- "Do laundry by" goes by the plan that's shown, so it may be days before the outfits run out. If no wash would leave an outfit, "Even after a wash" names what you'd still lack after the one that helps most. The warning turns red when the outfits run out within two days, whichever day the wash is.
- A removed garment is never deleted. It can be brought back, and isn't blamed for the days when it was gone.

## The code

site/src/rules has plain values and functions, store.stet saves them, screens/ has the screens and their larger pieces, and parts/ has what they share.

It uses Stet's look, data table, dialogs, toasts, tooltips, icons and file button. It leaves out three parts that might have fitted. Tabs: each screen has its own address, so they're links. The combobox's MultiSelect: no choice has more than seven options, and chips show them all for one tap each. extra/undo: a tap or a removal is reversed where it was made, and a history of whole wardrobes could erase another tab's work.
