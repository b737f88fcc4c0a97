# Bistro Cellar Book

A cellar register for a small bistro. It writes the wine list from what is ready, projects when each vintage runs out and the next takes over, and warns which bottles will outlast their best years. It runs in the browser, with no server. It is written in Stet, whose pages are experimental, and has been tried only in Chromium.

    stet run --watch    # serves the page
    stet test           # runs the tests
    stet prove          # proves the claims
    stet release        # writes the site to site/dist

Serve the site from the top of its host, with index.html as the answer for any other path.

## Using it

The first visit opens a sample cellar. When you have looked around, press **Start my own book**, add a wine, and give it a vintage.

| Screen | What it's for |
|-|-|
| Tonight | Sell a bottle or pour a glass with one press, cook with the kitchen's wine, and see what is open. A tired bottle has "Still good". |
| List | Print the carte des vins, headed by the coup de cœur. Beside it is each vintage that was left off, and why, with those that are gone folded away. |
| Forecast | A timeline of every wine, with fading bottles, gaps, and what to pour by the glass. A faded vintage can be kept for the kitchen from here, and a waiting one served first. |
| Wines | The register. A wine's page has its vintages, deliveries and counts, and a slider for trying another pace. A vintage's menu makes it the coup de cœur. Vintages that are gone are folded under "Finished". |
| Bins | What lies where, and where there is room. |
| Parties | Reserve bottles, and afterward settle how many were drunk. |
| Daybook | Each day's movements, and each opened bottle to the milliliter. |

Ctrl+Z undoes up to 30 changes, until the page is reloaded or another tab changes the book. Ctrl+K goes to a wine. The book is kept only in this browser, so download a backup from the settings now and then. If it can't be saved, the browser asks before the page is closed. If it can't be read, the settings offer what was saved as a download. A browser gives it about 5 MB. Three made-up years of 60 wines took 1.4 MB, and a sale then took about 60 ms.

## The rules

### What's proved

These proofs are about the rules, and not the screens. What a screen draws is only tested, and so are the day, the bottle and the amount that it gives the rules. The proofs assume that no two vintages share an id, which is tested too.

A *kept* vintage is one that she has set aside for the kitchen. A *tired* bottle has been open for longer than its wine keeps. A *free* bottle is sealed, and no party holds it.

**The list never has a vintage that is too young, gone, wholly reserved or kept.**

- A line by the bottle has a free bottle, and a line by the glass has a whole glass of unreserved wine that isn't tired. Each has the name, a vintage and the price of a wine in the book.
- A wine with a free bottle of a ready vintage that isn't kept gets one line by the bottle, not counting the coup de cœur. If it has a price by the glass and such a glass to pour, it gets one line by the glass. Which of its vintages is chosen is only tested.
- Tonight offers no vintage that is too young, gone, wholly reserved or kept, and no glass of one that has only tired wine to pour. It offers each wine's lines of the list, and a glass of whatever she is told to push.
- While Tonight's rows are held for her next tap, each keeps its place in the order, its vintage and its buttons, and serves only what is still offered. Every vintage on offer has a row.

**There is never more than one coup de cœur, and picking or clearing it changes nothing else.**

- Picking or clearing leaves every count, reservation and turn as it was.
- The pick heads the carte exactly when it's ready, isn't kept and has a free bottle. Its line has its own wine and its bottle's price. It then reads "On the list", and Tonight offers its bottle.
- It has at most one row on Tonight, and that row is first, unless it comes while the rows are held for her next tap. It has a glass only if the list has one, or she is told to push it.
- Selling it out of turn doesn't mark it as the vintage to serve first. That the list and the forecast then keep their order is only tested. They don't if the sale leaves it with only open wine, which goes first by the glass and in the forecast.

**The kitchen's wine is never sold, poured or reserved.**

- While a vintage is kept, none of it is poured, no more of it is reserved, and only a party's bottles of it are sold.
- A pour never takes from a tired bottle.
- Unless she picks the bottle, cooking uses up a vintage's tired wine before its good wine. That it goes by the right number of days for that wine, and which bottle of several goes first, are only tested.
- Keeping, giving back and tasting change no vintage's bottles, milliliters or reservations, and no line of the daybook.
- The kitchen's rows list the wine that is neither a party's nor the dining room's, all of it and to the milliliter. Their order, and each style's total and days, are only tested.

**Every opened bottle is accounted for.**

- Its milliliters poured, cooked, discarded and left always add up to its size, and none is negative. Every bottle received is sealed, sold, lost or opened. That the daybook has the same figures is only tested.
- Pouring, cooking or discarding adds exactly that amount to the right total of that vintage. Its other two totals, and every other vintage's opened bottles, stay as they were.
- None of the three opens more bottles than it needs, given that a pour passes over tired ones. Each is refused only if the wine isn't there or is a party's, or if it would pour the kitchen's.
- Deliveries, sales, moves, counts, parties, and adding or editing wines, vintages and bins leave every opened bottle exactly as it was. Removing a wine or a vintage leaves the others' as they were.
- No button or form drops a vintage or an opened bottle, or lowers what was sold, poured, cooked or discarded. The only exceptions are undo and redo, restoring a backup, starting an empty book, and removing a wine or a vintage. A button that's added later has to pass the same proof.

**Removing a wine or a vintage never loses an opened bottle or a sale.**

- A vintage with either is left just as it was, and so are its lines in the daybook. A removal is refused for no other reason.
- A removal comes only after she has said yes. That she is also asked before a backup or an empty book replaces everything is only tested.

**A projection uses up one vintage before it starts the next.**

- A wine's forecast has exactly the vintages that aren't kept and have a free bottle or a glass of good open wine. It has each one's drinking window, and all of its unreserved wine that isn't tired.
- If the wine is selling, each of those is served once, for just as long as it lasts at the pace, and not before today or before it is ready. No day is left empty while one is ready and waiting.
- The pace, and which of several ready vintages goes first, are only tested. So are the warnings of gaps and fading bottles, and how many glasses would save them.

**She is never told to push a vintage to save one that fades sooner and could be served ahead of it.**

- A vintage with a free bottle isn't pushed while another of that wine is at risk, fades sooner and has a glass to pour. A vintage is *at risk* if it's ready, has at most 730 days of its best years left and won't be finished in them. Whether it will be finished, and that a wine is pushed when it should be, are only tested.
- One that she is told to serve first is at risk, and the one that it's said to wait behind has a free bottle and will keep longer. That it does wait, that she is told whenever one does, and which of several is chosen, are only tested.

**The strip of the window that is chosen for a message overlaps none of the buttons that it's told to avoid.** Which buttons those are, and that the message stays in its strip, are only tested.

**Parties never hold more bottles of a vintage than are sealed.** Only reserving, freeing and settling change what a party holds of a vintage, and they leave the other parties' bottles alone.

**Wines of one name and different styles get different titles.** If their names are typed alike, their vintages of one year never read the same, either for her or under "Au verre". Two growers' wines of one name and style still can. The titles' wording, and that other wines go without a style, are only tested.

The claims are in site/src/rules. Those about saying yes, and about which code may change or save the book, are in site/src/app.stet and rest on Stet's experimental model of a page. No claim covers a call that panics or never ends.

### What's checked as it runs

- A saved book or a backup is refused if a bottle's milliliters or a vintage's bottles don't add up, or if parties hold more than is sealed.
- A backup is also refused if two things share an id, a bin overflows, it names a bin, party, vintage or coup de cœur that isn't there, or a line of its daybook has more bottles than ever came in. The daybook isn't otherwise compared with the stock.
- Undo and redo are refused if another tab has saved since. So is a form that edits or settles something, if that has changed since it was opened.

### What's only tested

- Gaps and outlasting wine, against a model that serves the wine a day at a time.
- The pace, against a diary written each evening that leaves kept vintages out, and the suggestions.
- The warning that none is left, against such a diary too.
- Which open bottle a draw comes from, against a model that takes a sip at a time.
- Why a vintage is left off the list, and the reasons that are given for a refusal.
- The order of vintages, and that the one last served from the list keeps its place, over random runs of service.
- That of the vintages that are ready, the projection takes first any that is down to its open wine, and then the one that is listed by the bottle.
- That the list, Tonight, the forecast and the wines' pages go by the device's day, before and after midnight on New Year's Eve, in Paris and in New York.
- That the daybook agrees with the stock and no bin overflows, over random runs of service.
- That the stock agrees with a plain tally, ids stay distinct, the coup de cœur stays until it's replaced, cleared or removed, whatever Tonight offers can be served and the backup can be restored, over random runs that also change the register.
- That a wine with a namesake is named with its style, by reading the whole page after each press on a tour of the screens and their forms.
- The screens' figures, lists, folds and timeline, against answers worked out by hand. So are the forms and the amounts that they offer, undo, backups and two tabs at once.
- That a message keeps clear of the buttons that she pressed, and that no button moves for 3 seconds after a tap, in Chromium, on five sizes of screen. Its touch screens are emulated.
- That a book or a backup that an earlier version saved opens with the same figures.

### Tapping during service

- **For 3 seconds after each tap on "Glass" or "Bottle", that spot serves the same vintage in the same way,** or does nothing if that is no longer offered. A tap that does nothing starts the 3 seconds again too.
- Meanwhile every row stays where it is, and answers at once. A finished row is dimmed, a new one comes last, even a successor's or the coup de cœur's, and words that have grown may be cut short.
- **That is the limit.** After 3 seconds without a tap the rows close up, and the same spot may be another wine's. They do so at once if she types in the search or leaves the screen. Scrolling or turning the screen moves them as usual.
- **A message never appears over the button that she just pressed,** or over any that she pressed in the 3 seconds before. It's at the bottom left, and goes higher up if that is in the way. If there is too little room between the page's bars, it covers one, and if there is still too little, it scrolls.
- On a phone it's as wide as the rows, so it may hide one that she hasn't just tapped. Its "Undo" is then on the left, clear of every "Glass" and "Bottle" on a screen at least 360 pixels wide.

### The kitchen's wine

- **A kept vintage** is the kitchen's, with all its unreserved wine, sealed or open, and whatever is delivered later. She keeps it from its menu, from the forecast's warning that it's past its best, or as she adds it. Its reserved bottles stay their party's, and any that are freed go to the kitchen. Once she gives it back, it takes its turn like one that a party gives back.
- **A tired bottle** has been open for more days than its wine keeps, and is the kitchen's too. "Still good" makes it the dining room's for the rest of that day, unless its vintage is kept.
- The list, Tonight's offers and the forecast leave that wine out. Selling, pouring or reserving it is refused, with the reason. Where that leaves a card's button nothing to do, it's disabled, and the card gives the reason. The wine can still be cooked, opened, discarded, moved and counted.
- A kept vintage that isn't gone is "For the kitchen", even if it's too young or wholly reserved. So is one with nothing left but tired wine.
- A pour takes the oldest open bottle that isn't tired, and opens another if it must. Cooking takes the tired ones first, then the other open ones, each from the oldest, and then opens another.
- Tonight has a row for each vintage of which the kitchen has wine. Those where it has open wine come first, by their oldest such bottle, and the others follow, soonest to fade first. Ties go by title, whatever its case and accents.
- Wherever it's opened from, the form for cooking starts at the kitchen's open wine of that vintage, or else at one bottle.
- Each style's total lasts for a whole number of days, rounded down, at the rate of all the wine of that style that was cooked in the 28 days before today. If none was, there is only the total.

### The coup de cœur

- She picks one vintage from its menu, and any vintage will do. It stays her pick until she chooses another, clears it in that menu, or removes it or its wine from the book. Its card has a badge all that time.
- The carte opens with it, in a frame, named as "Au verre" would name it and priced by the bottle. The other sections don't change, even if they repeat it.
- On Tonight it has the first row, with a badge, and no other. It has "Glass" only if it would anyway, and the search treats it like any row.
- **The list's own rule comes first.** While the pick is too young, kept for the kitchen or without a free bottle, the carte has no such section and Tonight doesn't offer its bottle. Its card says so, and it comes back by itself once it has a bottle to sell. If its last open wine is still offered by the glass, that row stays first, with the badge.
- A pick that is waiting its turn reads "On the list", on its card and in the register, and isn't under "Left off". Selling it doesn't move it ahead in the other sections or in the forecast. As with any vintage, it does go first by the glass and in the forecast once it's down to its open wine.
- Picking or clearing it changes no count, no reservation and no vintage's turn. Clearing is refused if another tab has just changed the pick.

### Where the brief is silent

- A drinking window is in whole years, and includes both. A vintage past its best isn't "gone". It stays on the list, and is flagged to her.
- A vintage that has never had a bottle is "Awaiting delivery", kept or not, and isn't folded away.
- Apart from the coup de cœur, the list has one vintage of a wine at a time. That is the one that she last opened or served from the list, or else the ready one that fades first. She can put another first.
- An elder vintage that a party gives back waits if its successor has been served, unless she puts it first.
- A vintage with no free bottle is still listed by the glass while a glass of it is open and isn't the kitchen's, even if all its sealed bottles are reserved, since open wine belongs to no party.
- She can record serving a vintage that isn't listed, but never the kitchen's wine or a reserved bottle. If a reserved one breaks, she frees it from its party and then corrects the count.
- A reservation lasts until its party is settled or canceled, even past its day. Reserved bottles are left out of the forecast.
- A last open bottle goes first in the forecast, even if the wine has no price by the glass. Less than a glass is left out of it, when that is all that the dining room has of a vintage.
- A wine's pace is what was sold, poured, cooked and discarded in the 90 days before today, over the days that it was there to serve. A day counts if some of it went, or if it ended with a ready vintage that had a bottle's worth unreserved. It also counts if it ended with a glass or more open of a ready vintage whose most recently opened bottle had been open for no longer than the wine keeps, whether or not she had tasted it. That goes by the glass and the days that the wine has now. Parties and breakages don't count. A vintage adds neither wine nor a day for any day that it ended as kept, but tired wine counts like any other. Until there are 28 such days, her guess stands in. A month is 30 days.
- A wine is suggested by the glass when a ready vintage has at most 730 days of its best years left and won't be finished in them. It can then be poured from Tonight even if it has no price by the glass.
- If such a vintage waits behind free bottles of one whose best years end later, she is told to serve it first instead, and none of that wine is pushed. Of several, it's the one that fades first, and then the oldest. No turn changes until she presses "Serve this vintage first". Tonight's warning has a sentence for each such wine.
- A vintage that is down to its open wine can't be made to wait, so it's still the one to push. Only a younger vintage is called its successor, and an elder is named, as in "It is holding up the 2019." NV counts as older than any year.
- Nothing is pushed to save a vintage that is already ahead of the poured one and has less than a glass in all.
- A wine with no successor is flagged 90 days before it runs out.
- A wine with nothing for the dining room, now or to follow, reads "There is none left to serve." under "Gaps", in the forecast and on its own page. That lasts while any of it was sold, poured, cooked, discarded or drunk at a party, today or in the 90 days before. A day that a vintage ended as kept doesn't count, and nor does today if it's kept now.
- A magnum or a half bottle is entered as a wine of its own, and her screens give any size but 750 ml beside the name.
- When wines of one name have different styles, whoever makes them, each is named with its style. Names are compared as they are for duplicates, so case doesn't count and accents do. Her screens, messages and the daybook's download have "Sancerre 2024 (red, 1500 ml)", and "Au verre" has "Sancerre rouge 2024". The bottles' sections of the carte and the heading of a wine's page have the style already.
- Two growers' wines of one name and style may share a title, since she can name them apart.
- Everything is recorded on the device's calendar day, and can't be backdated. A mistake that's too old to undo is put right by correcting the count. A mistaken sale still keeps its vintage in the book.
- Once a bottle of a vintage has been sold, drunk at a party or opened, neither it nor its wine can be removed. She is told why, without being asked to confirm, or after her yes if another tab served it meanwhile. One that has only had deliveries, moves, counts and reservations can be removed, and those go with it.

## Limits

The reviews in REVIEWS.md found these, and they still stand.

- **Cooking with a vintage that is too young inflates the pace,** unless it's kept for the kitchen. The days on which some was cooked count, and the days between don't. That can hide the warning that it will fade.
- **Correcting the count doesn't take a mistaken sale out of the pace.** For 90 days the wine seems faster than it is, and a warning of fading bottles can turn into one that it runs out.
- **Tired wine isn't in the pace until it's cooked or discarded.** A wine that is poured so slowly that its bottles tire can run out months before its forecast.
- **Correcting the count mends only sealed bottles.** "Discard the rest" is one press and doesn't ask. Once it can't be undone, the wine that is still in that bottle can't be recorded as poured.
- **Selling the coup de cœur can move it ahead.** If the sale leaves it with only open wine, it goes first under "Au verre" and in the forecast.
- **Two growers' wines of one name and style read the same when a party is settled,** so a swap sells the wrong grower's bottles. The form for reserving does name the grower.
- **Two NV vintages of a wine have the same name.** If the waiting one is the coup de cœur, the carte prints that name twice, each with its own price, and Tonight has two rows with it.
- **Tonight's search wants the words just as they stand.** "Morgon 2021" doesn't find Morgon Côte du Py 2021, nor "Saint Julien" Saint-Julien, though the search under Wines finds both.

## The code

In site/src, rules/ has plain types and functions, and book.stet holds the saved cellar and its undo history. messages.stet places the toasts, and stillness.stet holds Tonight's rows while she taps. screens/, parts/ and forms/ have the views. Tests and styles lie beside the file that they're for.

The page uses Stet's look, data tables, dialogs, toasts, tabs, menus, tooltips, shortcuts, combobox, uploads, icons and undo. Three parts that might have fitted were left. Vintages aren't dragged into order with extra/sortable, since their order follows from their windows. The timeline doesn't use extra/zoomable, which would enlarge its text along with its years. The kitchen's rows aren't an extra/data_table, since they are a short list in a fixed order, like the offers beside them.
