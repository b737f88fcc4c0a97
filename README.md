# Bistro Cellar Book

This is a cellar register for the sous chef of a small bistro, who is "she" below. She records her wines, their vintages, and each bottle that is sold, poured or cooked with. The page writes the wine list, or *carte*, from what is ready. It also projects when each vintage runs out, and warns her which bottles will outlast their best years.

It runs in the browser, with no server. It is written in Stet, whose pages are experimental, and it has been tried only in Chromium.

## Running it

    stet run --watch    # serves the page at http://127.0.0.1:8080
    stet test           # runs the tests
    stet prove          # proves the claims
    stet release        # writes the site to site/dist

Serve a released site from the top of its host, with index.html as the answer for any other path.

## An example

The first visit opens a sample cellar. These steps replace it with a book of one wine. That wine's best years are already over, so the answers are the same on any day.

1. Press **Start my own book**, name the bistro Chez Nous, and press **Erase and start**.
2. Press **Add a wine**. Name it Tavel, choose the style Rosé, give 7 as the price of a glass, and press **Save**.
3. Press **Add a vintage**. Give 2018 as the year and 30 as the price. Make it ready from 2019 and at its best through 2022, leave the 12 bottles, and press **Save**.
4. Go to **Tonight**, and press **Bottle** to sell one. The page warns, "11 bottles will outlast their best years."
5. Go to **List**. The carte has Tavel 2018 under "Au verre" at €7, and under "Rosés" at €30.
6. Go to **Forecast**. It says, "Its best years ended with 2022. Taste it, and think of cooking with the last 11 bottles."

## The screens

| Screen | What she does there |
|-|-|
| Tonight | She sells a bottle or pours a glass with one press, cooks with the kitchen's wine, and sees what is open. |
| List | She prints the carte, and sees why each other vintage was left off. |
| Forecast | She sees each wine on a timeline, with its fading bottles, its gaps and the advice. |
| Wines | She keeps the register. A wine's page has its vintages, its deliveries and counts, and a slider for trying another pace. |
| Bins | She sees what lies where, and where there is room. |
| Parties | She reserves bottles, and afterward settles how many were drunk. |
| Daybook | She reads each day's movements, and each opened bottle to the milliliter. |

Ctrl+K goes to a wine. Ctrl+Z undoes up to 30 changes, until the page is reloaded or another tab changes the book.

## The rules

A rule that begins with **Proved** has been proved for every input. **Any other rule is only tested.** [The next section](#what-is-proved-and-what-is-only-tested) says what the proofs rest on.

- A vintage is *ready* during its drinking window, which is in whole years and includes the first and the last. Before that it is *too young*, and afterward it is *past its best*.
- A *free* bottle is sealed, and no party holds it.
- A *kept* vintage is one that she has set aside for the kitchen.
- A *tired* bottle has been open for more days than its wine keeps.
- *The dining room's wine* is whatever isn't reserved, kept or tired.

### The list

- **Proved.** Neither the list nor Tonight offers a vintage that is too young, gone, wholly reserved or kept, or a glass of one that has only tired wine.
- **Proved.** Apart from the coup de cœur, a wine gets one line by the bottle exactly when a vintage that is old enough has a free bottle for the dining room. It gets one line by the glass exactly when it has a price by the glass, and such a vintage has a whole glass for the dining room. Each line has that wine's name, vintage and price.
- **Proved.** Tonight offers each line of the list, and a glass of whatever she is told to push, even if that has no price by the glass.
- Vintages take turns. One that is down to its open wine goes first by the glass, and in the forecast even if the wine has no price by the glass. Next is the one that she last opened or served from the list, or chose with "Serve this vintage first". After that comes whichever fades first.
- A vintage that a party or the kitchen gives back therefore waits if its successor has been served.
- Open wine belongs to no party, so it can be listed by the glass while all the sealed bottles are reserved.
- A vintage that is past its best stays on the list, and is flagged to her. She can also record serving a vintage that isn't listed.
- A vintage that is gone is folded away, beside the list and on its wine's page. One that has never had a bottle is "Awaiting delivery" instead, even if it's kept.

### The coup de cœur

She can pick any vintage, from its menu, to head the carte. It stays her pick, with a badge on its card, until she chooses another, clears it, or removes it or its wine.

- **Proved.** There is never more than one. Picking or clearing it changes no count, reservation or turn, and clearing is refused if another tab has changed the pick.
- **Proved.** It heads the carte, with its own name and its bottle's price, exactly when it is old enough, isn't kept and has a free bottle. It then reads "On the list" even if it's waiting its turn, and Tonight offers its bottle.
- **Proved.** It has at most one row on Tonight, which comes first unless the rows are pinned. That row has a glass only if the list has one, or she is told to push it.
- **Proved.** Selling it out of turn doesn't mark it as the vintage to serve first.
- The list and the forecast keep their order after such a sale, with one exception that is under [Limits](#limits).
- The carte frames it and names it as "Au verre" would, and the other sections may repeat it. Its row on Tonight has a badge, even when only its glass is offered. While it can't head the carte, its card says so.

### The kitchen's wine

She keeps a vintage from its menu, from the warning that it's past its best, or as she adds it. All its unreserved wine is then the kitchen's, including any that is delivered or freed later. A tired bottle is the kitchen's too, but "Still good" gives it back to the dining room for the rest of the day, unless its vintage is kept.

- **Proved.** None of a kept vintage is poured, no more of it is reserved, and only a party's bottles of it are sold. A pour never takes from a tired bottle.
- **Proved.** Unless she picks the bottle, cooking uses up a vintage's tired wine before its good wine.
- **Proved.** Keeping, giving back and tasting change no count, no reservation and no line of the daybook.
- **Proved.** Tonight's rows for the kitchen have all the wine that is neither a party's nor the dining room's, to the milliliter.
- Within those rules, a pour or a draw for cooking takes the oldest open bottle first. The kitchen's wine can also be opened, discarded, moved and counted.
- A refusal gives its reason. A card's button with nothing to serve is disabled, and the card says if the wine is the kitchen's.
- A kept vintage that isn't gone reads "For the kitchen", even if it's too young or wholly reserved. So does one that has only tired wine left.
- The kitchen's rows begin with its open wine, from the oldest bottle, and go on with whatever fades soonest. Ties go by title, whatever its case and accents.
- The form for cooking starts at the kitchen's open wine of that vintage, or else at one bottle.
- Each style's total says how many whole days it will last, rounded down. That goes by all the wine of that style that was cooked in the 28 days before today, and is left out if none was.

### Bottles and parties

- **Proved.** An opened bottle's milliliters poured, cooked, discarded and left add up to its size, and none is negative. Every bottle that was received is sealed, sold, lost or opened.
- **Proved.** Pouring, cooking or discarding adds exactly that amount to the right total of that vintage, and leaves its other totals and the other vintages' opened bottles alone. It opens no more bottles than it needs. It is refused only if the wine isn't there or is a party's, or if it would pour the kitchen's.
- **Proved.** Deliveries, sales, moves, counts, parties, and adding or editing wines, vintages and bins leave every opened bottle as it was.
- **Proved.** No button or form drops a vintage or an opened bottle, or lowers what was sold, poured, cooked or discarded. The only exceptions are undo, redo, restoring a backup, starting an empty book and the removals below.
- **Proved.** A vintage or its wine can be removed exactly when none of it has been sold, drunk at a party or opened, and only after she has said yes. No removal changes a vintage that has been served, or takes its lines out of the daybook.
- A removed vintage takes its reservations and its lines in the daybook with it. If it can't be removed, she is told why without being asked, or after her yes if another tab served it meanwhile.
- **Proved.** Parties never hold more bottles than are sealed. Only reserving, freeing and settling change what a party holds, and they leave the other parties' bottles alone.
- A reservation lasts until its party is settled or canceled, even past its day. If a reserved bottle breaks, she frees it and then corrects the count.
- Everything is recorded on the device's calendar day, and can't be backdated. She puts right a mistake that is too old to undo by correcting the count, though a mistaken sale still keeps its vintage in the book.

### The forecast

- **Proved.** A wine's forecast has exactly the vintages of which the dining room has a bottle or a glass. It has each one's drinking window, and all the dining room's wine of it.
- **Proved.** If the wine is selling, each vintage is used up before the next is started. It lasts just as long as the pace allows, and begins neither before today nor before it's ready. No day is left empty while one is ready and waiting.
- A wine's *pace* is what was sold, poured, cooked and discarded in the 90 days before today, over the days that it was there to serve. Tired wine counts, but parties and breakages don't. Her guess stands in until there are 28 such days, or when she keeps a pace of her own. A month is 30 days.
- A wine was there to serve on a day when some of it went, or that ended with a bottle's worth unreserved of a vintage that was old enough. A glass or more of its open wine will do too, if its newest bottle had been open for no longer than the wine keeps, tasted or not. That goes by the wine's glass and days as they are now.
- A wine with no successor is flagged 90 days before it runs out.
- Once the dining room has none, now or to follow, the forecast and the wine's page say, "There is none left to serve." That lasts while any was sold, poured, cooked, discarded or drunk at a party, today or in the 90 days before.
- A vintage adds nothing to the pace or to that warning for a day that it ended as kept, or for today if it's kept now.

### The advice

A vintage is *at risk* if it's ready, has at most 730 days of its best years left, and won't be finished in them. A wine with such a vintage gets one of two kinds of advice.

- If the vintage waits behind free bottles of one whose best years end later, she is told to **serve it first**. Of several, that is the one that fades first, and then the oldest. Tonight has a sentence for each such wine, and no turn changes until she presses the button.
- Otherwise she is told to **push** by the glass the vintage whose turn it is, and how many more glasses a week would do. Beyond 35, she is told to cook with it too. Tonight's warning names the three most urgent.
- **Proved.** A vintage with a free bottle is never pushed while another of that wine is at risk, fades sooner and has a glass to pour. One that she is told to serve first is at risk, and the one that it's said to wait behind has a free bottle and keeps longer. Working out whether a vintage will be finished is only tested.
- A vintage that is down to its open wine can't be made to wait, so it's still the one to push.
- Nothing is pushed to save a vintage that is already ahead of the poured one and has less than a glass in all.
- The advice calls only a younger vintage a successor. It names an elder, as in "It is holding up the 2019." A vintage with no year, or NV, counts as the oldest.

### Names

- A magnum or a half bottle is entered as a wine of its own, and her screens give any size but 750 ml beside the name.
- When wines of one name have different styles, each is named with its style, whoever makes them. In comparing names, case doesn't count and accents do.
- Her screens, her messages and the daybook's download then have "Sancerre 2024 (red, 1500 ml)", and "Au verre" has "Sancerre rouge 2024". The carte's sections by the bottle and the heading of a wine's page show the style already.
- **Proved.** If two such names are typed alike, their vintages of one year never read the same, either for her or under "Au verre".

### Tapping during service

For 3 seconds after each tap on "Glass" or "Bottle", Tonight's rows are *pinned*. That spot then serves the same vintage in the same way, or does nothing if that is no longer offered. A tap that does nothing starts the 3 seconds again too.

- **Proved.** Each pinned row keeps its place in the order, its vintage and its buttons, and serves only what is still offered. Every vintage on offer has a row.
- No button moves, and every row answers at once. A finished row is dimmed, a new one comes last, and words that have grown may be cut short.
- After 3 seconds without a tap the rows close up, and the same spot may be another wine's. They close up at once if she types in the search or leaves the screen. Pinning doesn't stop the page from scrolling or turning.
- A message never appears over a button that she pressed in the last 3 seconds. It is at the bottom left, or higher up if that is in the way. If there is too little room between the page's bars it covers one, and if there is still too little it scrolls.
- **Proved.** The strip of the window that is chosen for a message overlaps none of the buttons that it's told to avoid.
- On a phone, a message may hide a row that she hasn't just tapped. Its "Undo" is then on the left, clear of every "Glass" and "Bottle" on a screen at least 360 pixels wide.

### Saving

- The book is kept only in this browser, so she should download a backup from the settings now and then. She is asked before a backup or an empty book replaces everything.
- If the book can't be saved, the browser asks before the page is closed. If it can't be read, the settings offer what was saved as a download.
- A saved book or a backup is refused if a bottle's milliliters or a vintage's bottles don't add up, or if parties hold more than is sealed.
- A backup is also refused if two things share an id, a bin overflows, or it names a bin, party, vintage or coup de cœur that isn't there. So is one whose daybook has a line of more bottles than ever came in, but the daybook isn't otherwise compared with the stock.
- Undo and redo are refused if another tab has saved since. So is a form that edits or settles something that has changed since it was opened.

## What is proved, and what is only tested

In short, it's proved that the list never offers what it mustn't, that every opened bottle is accounted for, and that a forecast uses up one vintage before the next. The pace, the order of the vintages, the warnings and the number of glasses are only tested.

The proofs are about the rules, and not the screens. What a screen draws is only tested, and so are the day, the bottle and the amount that it gives the rules, and that cooking goes by the right wine's days. The proofs assume that no two vintages share an id, which is tested too. Those about saying yes, and about which code may change the book, rest on Stet's experimental model of a page. No proof covers a call that panics or never ends.

The tests work in four ways.

- Slow models give the expected answers on generated inputs. One serves wine a day at a time to check the gaps and the fading bottles, and one takes a sip at a time to check which bottle is drawn from. Two diaries check the pace and the warning that none is left.
- Random runs of changes check that the stock agrees with the daybook and with a plain tally, and that no bin overflows. They also check the turns, that the coup de cœur stays, that Tonight's offers can be served, and that the backup can be restored.
- Page tests compare the screens with answers worked out by hand. They include the example above, two tabs at once, midnight on New Year's Eve in Paris and New York, and a book that an earlier version saved.
- The taps and the messages are tried in Chromium on five sizes of screen, with emulated touch.

## Limits

- A browser gives the book about 5 MB. Three made-up years of 60 wines took 1.4 MB, and a sale then took about 60 ms.
- Cooking with a vintage that is too young inflates the pace, unless it's kept, since the days between don't count. That can hide the warning that it will fade.
- Correcting the count doesn't take a mistaken sale out of the pace. For 90 days the wine seems faster than it is, and a warning of fading bottles can turn into one that it runs out.
- Tired wine isn't in the pace until it's cooked or discarded. A wine that is poured so slowly that its bottles tire can run out months before its forecast.
- Correcting the count mends only sealed bottles. "Discard the rest" doesn't ask, and once it can't be undone, the wine that is still in that bottle can't be recorded as poured.
- Selling the coup de cœur moves it ahead, under "Au verre" and in the forecast, if the sale leaves it with only open wine.
- Two growers' wines of one name and style share a title, unless she names them apart. The form for reserving gives the grower, but the one for settling doesn't, so a swap there sells the wrong grower's bottles.
- Two NV vintages of a wine have the same name. If the waiting one is the coup de cœur, the carte prints that name twice, each with its own price, and Tonight has two rows with it.
- Tonight's search wants the words just as they stand. "Morgon 2021" doesn't find Morgon Côte du Py 2021, and "Saint Julien" doesn't find Saint-Julien, though the search under Wines finds both.

## The code

The code is in site/src.

- rules/ has the cellar's types and functions, with their claims. Each change to the book is a function there.
- book.stet has the saved cellar and its undo history. A button changes it through changes.stet, and a form through forms/dialogs.stet. app.stet has the claims about which code may do so.
- screens/, parts/ and forms/ have the views, and notes.stet puts the warnings and the advice into words.
- tapping/ pins Tonight's rows and places the messages, and has the claims about both.
- A file's tests and styles lie beside it. The tests that follow one feature across screens are in features/.
- The tests share helpers.tests, and fixtures.tests, steps.tests and drawn_wines.tests in rules/. A new kind of change goes in steps.tests, so that the random runs make it.

The page uses Stet's look, data tables, dialogs, toasts, tabs, menus, tooltips, shortcuts, combobox, uploads, icons and undo. Three parts that might have fitted were left. Vintages aren't dragged into order with extra/sortable, since their order follows from their windows. The timeline doesn't use extra/zoomable, which would enlarge its text along with its years. The kitchen's rows aren't an extra/data_table, since they are a short list in a fixed order, like the offers beside them.
