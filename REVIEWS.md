# Reviews

## January 9, 2027, at 9974877

I read the rules, the screens and the claims, and drove the built site in Chromium with a clock that I could set. I tried the coup de cœur with parties, open bottles and NV vintages, prices typed in English and French, odd and long names, party dates at the calendar's ends, double clicks, and Ctrl+Z in fields and forms. I also tried two tabs, full storage (across midnight too), a crashed browser, cut and edited backups, the sample's backup on every day of 2027 and 2028, a phone's width, and printing in dark mode. With 100 wines and five years of service (2.1 MB), a sale took about 0.1 s.

I found no lost data, no panic and no proved rule broken. The three bugs are all in the forecast. Each starts from an empty book, with the form's usual sizes.

### 1. The pace leaves out days when a wine was poured from its last open bottle, so fading bottles get no warning

- **Input.** On December 1, 2026, add Banyuls at €9 a glass, keeping 120 days once open, with a guess of 1 bottle a month. Give it one bottle of the 2015, best from 2018 through 2027. Pour a glass on December 1 and 20, January 10 and 30, and February 20. It's under "Au verre" throughout. On March 1, 2027, take a delivery of 6 bottles.
- **Right answer.** README.md takes the pace over the days that a wine was "ready, in stock and not wholly reserved", which is all 90. So 600 ml went in 90 days, or 0.3 bottles a month, and 4 bottles will outlast 2027. The page says just that if all 7 bottles come on December 1, with the same glasses.
- **What it did.** "At 1 bottle a month. That is your guess, until the daybook has 28 days to go by", "now – Sep 2027" and "No bottle is set to outlast its best years." Tonight has no warning. The tests' diary leaves out the same days, so it agrees with the page.

### 2. When an elder vintage waits behind a younger one, she is told to push and cook the younger

- **Input.** On November 1, 2027, add Morgon at €8 a glass, with a guess of 6 bottles a month. Give it 12 bottles of the 2019 (2020 through 2027) and 60 of the 2023 (2024 through 2035). Reserve all of the 2019 for a party, sell a bottle of the 2023 from Tonight, and cancel the party.
- **Right answer.** SPEC.md has the page suggest what to pour "before it fades", and that is the 2019. After "Serve this vintage first" on it, the page itself finds that no bottle fades, with no extra glasses. The 2019 isn't the 2023's successor, and there is no reason to cook a wine that is good until 2035.
- **What it did.** Tonight says "12 bottles will outlast their best years. Push Morgon 2023 by the glass tonight", and has no row for the 2019. The forecast says of the 2023: "It is holding up its successor. Even 35 more glasses a week won't finish it in time. Cook with it too." Nothing suggests serving the 2019 first.

### 3. A wine's warning can vanish just as it runs out

- **Input.** On March 1, 2027, enter the book from TICKET.md's cases. Under "Gaps", Chinon "runs out around Mar 31, with no vintage to follow". Then either sell its 6 bottles that day, or reserve them for a party and settle it with all 6 drunk.
- **Right answer.** README.md flags a wine with no successor from 90 days before it runs out. It's now out, and should read "There is none left to serve."
- **What it did.** "There is no gap in sight." After the sale, the warning came back the next day. After the party, it didn't. The Chinon had no earlier sale in either case.

### For the owner to decide

README.md allows each of these, and I saw each one.

- **Selling the coup de cœur can move it ahead,** though the ticket says that it doesn't. Pick a waiting Morgon 2023 that has 2 bottles, cook 250 ml of it, and sell the other bottle. The 2023 then replaces the 2021 under "Au verre", and goes first in the forecast.
- **Two growers' wines of one name can't be told apart when a party is settled.** With Jamet's and Rostaing's Côte-Rôtie 2019, the form has two fields that both read "Côte-Rôtie 2019, of 3". A swap sells the wrong grower's bottles. The form for reserving does name the grower.
- **Two NV vintages of a wine have the same name.** If the waiting one is the pick, the carte prints that name twice, at €130 in the frame and €120 below, and Tonight has two rows with it.
- **Correcting the count mends only sealed bottles.** After a reload, nothing takes back a mistaken "Discard the rest", which is one press and doesn't ask. The wine that is still in that bottle can't be recorded as poured.

## January 9, 2027, a second look, at f49d6c9

The code is as it was for the review above, so its findings are still open. I drove the built site in Chromium, where that review hadn't: repeated taps on a phone and a tablet, the searches, the daybook's tables and CSV, the pace's slider with Ctrl+K and Back, the region field, odd years and milliliters, a clock that goes back, and a saved book cut short. With 100 wines and five years of service, every screen opened in under 0.2 s, and the CSV had all 22,200 lines. I also made about 1,100 random steps in three runs, each over four months or more, and checked the carte, the bins and the daybook against the stock after every step, with a model of my own.

I found no panic and no proved rule broken. There are three more bugs.

### 1. On a phone or an upright tablet, a second tap on "Bottle" can undo the first sale

- **Input.** Open the sample on March 1, 2027, on a touch screen of 768 × 1024, and don't scroll. A table orders two bottles of Côtes du Rhône 2025, so tap its "Bottle", and tap the same spot a second later.
- **Right answer.** "Sold today" is 2 bottles, with 447 in the cellar, as it is with a mouse at 1280 × 900. README.md has a bottle sold "with one press".
- **What it did.** "Sold today" is 0 bottles, with 449 in the cellar, and no message is left. The first sale's toast puts its "Undo" just where "Bottle" was. A wait of four seconds ends the same way. After only 0.4 s the second tap does nothing, and one bottle is recorded. At 390 × 844, it happens to a row that is scrolled to just above the bottom bar.

### 2. Tonight's rows jump when the warning goes, so the next glass is recorded against another wine

- **Input.** On December 2, 2027, start an empty book on the same tablet. Add Chinon at €8 a glass, with 7 bottles of the 2020 (2021 through 2027). Then add Morgon and Fleurie at €9 a glass, each with 24 of the 2023 (2024 through 2033). Tonight says to push the Chinon. Tap its "Glass" eight times, a second apart, in the same spot.
- **Right answer.** The daybook has 960 ml of Chinon poured.
- **What it did.** It has 840 ml of Chinon and 120 ml of Morgon, and a bottle of Morgon is down as opened. The seventh glass ends the warning, and the rows move up by 83 px. The toast does name the Morgon. At 1024 × 768 and at 1280 × 900, the eighth press missed the button, and nothing was recorded.

### 3. Cooking with a vintage that is too young inflates the pace, and hides the warning that it will fade

- **Input.** On September 1, 2027, add Mâcon with a guess of 6 bottles a month. Give it 180 bottles of the 2026, best in 2028 alone, and don't keep it for the kitchen. Cook a bottle that day and every third day after it, through November 21. Look on November 22.
- **Right answer.** README.md takes the pace over the days that a wine was "ready, in stock and not wholly reserved". There were none, so her guess stands, and "79 bottles will be left at the end of 2028", as the page said on November 21. Even at the 10 bottles a month that she really used, 30 will be left.
- **What it did.** "At 30 bottles a month. That is what went in the last 28 days that it was there to serve", while the card reads "Too young". Then "No bottle is set to outlast its best years", and Tonight's warning is gone.

### For the owner to decide

README.md allows each of these, and I saw each one.

- **Correcting the count doesn't take a mistaken sale out of the pace.** On September 1, 2027, enter 36 bottles of a Bandol that is best through 2027, and record a sale of 22 in place of 2. Correct the count to 34 the next day. On October 1 the pace is 22 a month, and the wine "runs out around Nov 17", so she would order more. Without the slip, she is warned that 28 bottles will fade.
- **Wine that tires isn't in the pace until she cooks or discards it.** Pour one glass a week from 12 bottles, from March 1, 2027, and leave each tired bottle for the kitchen. Every glass opens a bottle, so the last goes on May 17. But on April 26, with 4 bottles left, the forecast has "now – Oct 2027" and "There is no gap in sight."
- **Tonight's search wants the words just as they stand.** In the sample, "Morgon 2021", "Chinon 2018" and "Saint Julien" each get "Nothing on the list has that name", though all three are on it. The search under Wines finds both "Morgon 2021" and "Saint Julien".
