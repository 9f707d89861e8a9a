# Will This Part Fit

A full-screen terminal program for a parts counter. It sorts parts into those that fit a car, those that don't, and those that depend on a detail the caller hasn't given yet. Opening an old number follows its replacements to what can be shipped today, and ordering that holds its stock.

    stet build
    cp -R demo tmp/shop
    tmp/main tmp/shop

The copy keeps your orders out of demo/.

## A call to try
The mechanic has a Norda Vela built in March 2014, and a caliper stamped something like "CA 1I8…".

1. Press `v`, type `vela` and Enter. Press `b`, type `2014-03` and Enter.
2. Press `/`, type `ca 1i8?` and Enter. Press Enter again to open CA-1180.
3. Both of its replacements need the day of build, since the brakes changed on the 17th. Press `a`, add `-20` and Enter: 3 complete sets can ship today.

## An order to try
Go on with that call.

1. Press `o`, type `2` and Enter. That makes a line of two sets, and the page now has 1 left.
2. Press `/`, type `hb5000` and Enter twice. Press `a`, type `yes` for ABS and Enter. There are 2 sets and not 3, since the calipers hold four of the bolts. Press `o`, type `2` and Enter.
3. Press `p`. Both lines are `✓`, and the pick list below them has 14 bolts.
4. Press Enter, type the caller's name and Enter. It's placed as order 1, and is in tmp/shop/orders.csv.
5. Press Esc, and then `n`. The next caller is offered only the 3 bolts that are left.

## Keys
| Key | |
|-|-|
| `/` | Search by number or description, ignoring case, spaces and punctuation. `?` is one unreadable character and `*` is several. A number that's printed with one of those signs is selected when it's typed so. |
| `v`, `b`, `d` | Choose the vehicle, give the build date (year, month or day), or change any detail |
| `a` | Answer what the selected or opened part depends on |
| Arrows, Tab | Move, or go to the next group |
| Enter, Esc | Open a number, and go back |
| `o` | On an opened number, choose an offer that can ship today with the arrows, and type how many sets to order |
| `p` | Show the order. There the arrows select a line, PgUp and PgDn scroll, `x` removes the line, Enter places the order and Esc goes back. `v`, `b` and `d` still work. |
| `n`, `r`, `q` | New call, reload the files, quit. With unplaced lines, `n` and `q` ask first, and `y` drops the lines. |

A build date's year has to be from 1900 to 2099, so `0314` is refused, as `03/14` is. Four digits always mean a year: `1903` isn't March 2019.

`→` marks a number that has been replaced. `≈` marks one that only looks like what was typed (0/O/Q, 1/I/L, 2/Z, 5/S, 6/G, 8/B).

## How many can ship
The last column of the results is a part's own stock. For a number marked `→`, it answers "how many can you send me?" instead:

| Column | |
|-|-|
| `4 can ship` | The most that you can send today, from its leftover stock and its replacements together. One set counts as one. Its page is headed "Can ship today: 4 in all". |
| `may ship` | Nothing can ship yet, but its page has an offer under "In stock, but depends on a detail". |
| `none to ship` | Neither. |

The row's group, mark and reason are still about the old number itself, so a `✗` row can read `3 can ship`.

A part that several offers need is only counted once, so the figure can be less than their sum. Two kits of 3 sets each, with bolts for only 4 sets between them, read `4 can ship`. The figure takes the best mix of offers, and the page doesn't say which that is. If ordering a set lowers the figure by more than one, it used parts that other offers needed: remove the line, and take fewer of that offer.

A row that's slow to work out reads `counting…` for a moment, and the keys go on working.

## Choosing a vehicle or a detail
Typing narrows the list to the names that have each word you typed. Case and spaces never count. The order is:

1. A name that is, whole, what you typed, ignoring punctuation.
2. Names that contain what you typed in one piece, ignoring punctuation.
3. The other matches.

Within each of the first two groups, names for which that also holds with the punctuation counted come first. Remaining ties go to the shorter name, and then by the alphabet. The first name is highlighted, and Enter records the highlighted one.

A detail's list has the values in this vehicle's rows. A value that the catalog only gives that detail for other vehicles joins the list while it's typed in full, as the first group means that, and takes its place in the same order.

So a name in the catalog that's typed in full is always the one recorded. One that the catalog lacks altogether can still highlight a near one, as `1.6` does 1.6 turbo if no vehicle has a plain 1.6. Part of a name can't always settle which is meant: `1.6` highlights 1.6 8V, though the car may be a 1.6 16V. Look at the highlight before you press Enter, or type the rest.

## When a name changes during a call
A reload that succeeds, placing's too, forgets a vehicle that the catalog no longer names, and a value that it no longer gives that detail for any vehicle. Case and spaces don't count, and the new name is never guessed. The screen names each such answer, as in `Ask again: Engine`. Forgetting the vehicle forgets the rest. Otherwise every other answer stays, "something else" too. Lines stay, and are judged by the answers that are left, before anything is saved.

A name that's changed in only some rows isn't noticed. The catalog then has both names, and takes them for different things, so a wrong part can fit. If every `11/16` becomes `1 1/16`, the answer follows, and isn't asked again.

## Orders
Your lines hold their parts, and so do placed orders that haven't shipped. Every stock and number of sets on the screen is what they leave. Another clerk's orders count from your next reload, and their unplaced lines don't count.

Lines stay through any change to the car and through a reload. Their parts never change, but each is judged again:

- It's marked `✓`, `?` or `✗` as its kit now would be.
- It's *short* if the whole order needs more of one of its parts than placed orders leave.
- It's *no longer offered* if one of its numbers has left the catalog, or a notice that it followed has gone or has other parts or quantities.

Placing reloads the files, and only goes ahead if every line is `✓`, not short and still offered. Otherwise the screen says why, and the lines stay. If the disk fails so badly that the program can't tell whether the order was saved, it says which number to look for in orders.csv.

When an order ships, the warehouse should lower stock.csv first, and then write `yes` in orders.csv. The other way round, its parts look free in between. Clerks' programs take turns by a file lock, which has only been tried on one machine. A spreadsheet takes no turn, so saving a copy of orders.csv that was opened before an order was placed loses that order.

## The catalog
The folder has four UTF-8 CSV files, which the program only reads, and demo/ has an example of each. The first order makes a fifth, orders.csv. A mistake is reported with its file and line.

| File | Columns | |
|-|-|-|
| parts.csv | number, description, status | Every number, old ones too. The status is `current`, `discontinued` or blank. |
| stock.csv | number, quantity | A part that's left out has none. |
| fitment.csv | number, vehicle, built from, built to, conditions | A part fits if all of one row is met. With no row, it might fit: "no fitting data". The vehicle is a name, several joined by `\|`, or `*` for any. Dates are days such as `2014-03-17`, are included, and may be blank. Conditions look like `ABS = yes; Engine = 1.2 \| 1.6; Gearbox != manual`. |
| replacements.csv | notice, old, new, quantity | Rows with the same notice and old number make one kit. Different notices are alternatives. Two for one old number whose names differ only in punctuation or a space between digits, such as 1.12 and 11.2, or SB 1 12 and SB 11 2, are refused at the later line. |
| orders.csv | order, caller, number, quantity, shipped | A row for each part of each order. `order` and `quantity` are whole numbers from 1, and a new order's number is one more than the largest. `shipped` is blank, or `yes` in any case. A row that has shipped holds nothing, and its part needn't be listed. Holding more than the stock isn't a mistake. |

There's no file of allowed names, so the names in fitment.csv are only checked against each other.

- **Two spellings.** The catalog is refused if two vehicles, two details, or two values of one detail differ only in accents, hyphens or apostrophes, as Škoda Fabia and Skoda Fabia do, or in a space between two digits, as 11/16 and 1 1/16 do. Both are named, at the line where the second first appears. That goes even for two that really differ, such as those sizes or -5 and 5, so write one of them another way, as in 1.0625. Case, other spaces and the number of spaces never count. Any other difference makes two names, each with only its own parts, and isn't reported: Ka and Ka+, but also VW and Volkswagen, or diesel and deisel.
- **A list read as one name.** A vehicle or a value is cut at its commas and slashes. If a piece is, in any such spelling, another vehicle or another value of that detail, the catalog is refused at the line where the longer name first appears. Write `|` between the names, or rename a real one that's caught, such as C/K 1500 beside K 1500. Otherwise it stays one name, as 205/55 R16 should. So `Engine != diesel/hybrid` isn't caught if neither engine is listed by itself, and nor is a list that's joined by "and" or `+`, or one of names that all have slashes of their own. A comma in the conditions is always refused.

## When there are too many combinations
The search for an opened number stops at 100 offers or 20,000 steps, and the page then says so. Each of the number's own notices that can ship just as it's written, with no further replacing, is still under "Can ship today", as far as the 100 have room. Anything else may be missed, even if it's in stock: a kit that takes a second notice, or one that depends on a detail. Open the newer numbers, or give the detail, to see more.

The figure for how many can ship only counts the offers on the page. The search for their best mix stops too, at 1,000 steps or if its numbers grow too large, which is rare, but has been seen with 15 offers that share 8 parts, and with enormous quantities. In either case the figure can still be sent, and both the row and the page warn that there may be more.

## What's proved
The proofs start from the rows as they were read and the answer that was chosen, and stop at the values that the screen is drawn from. Drawing those values and their warnings, and that a key acts on what's highlighted, are only tested.

They also take two different names to mean two different things. So what's proved about fitting, for a part, a kit or an order, needs the catalog to have one name for each vehicle and value.

**Loading**
- If any row is found to have a mistake, the catalog doesn't load. In one that loads, each number leads to its own part. Reading a row, telling what's a mistake, and that a good catalog loads with all of its rows, are only tested. So is refusing two spellings, a list read as one name, or notices that differ only in punctuation or a space between digits.

**The car**
- A vehicle, or a value that the catalog gives that detail for any vehicle, is its list's first choice when it's typed in full, whatever else is listed. Which spellings count as the same name, and typing it with other punctuation, are only tested.
- A typed build date is only accepted if it's within 1900 to 2099. That every such date is accepted, and means the right days, is only tested.
- An answer changes only its own detail, except that changing or clearing the vehicle forgets the rest. A search keeps the car, and a new call forgets it. "Something else" rules out just the values in its list.
- A reload forgets just the vehicle and values that the new catalog doesn't name, or the whole car if the vehicle is among them. An order is only saved if it fits by the answers that are left. Collecting the catalog's names from its rows, and "Ask again", are only tested.

**Fitting**
- A part only fits if every condition of one of its rows is answered and met. However the missing details turn out, neither "fits" nor "doesn't fit" was wrong. An exact answer always settles its condition.
- A part with no fitting data is never said to fit, and never said not to. It has no question to ask.
- Any other part that depends on a detail always has a question to ask, and each is about an open condition of a row that could still fit.

**Searching**
- Each part that matches is listed once, in its group, and no other part is. The selection starts on the closest match. What counts as a match for part of a number, or for a description, is only tested.
- With no number typed, no part that fits or might fit is hidden, except that a chosen vehicle's list leaves out the parts with no fitting data.
- A number that's typed just as it's printed is listed, whatever the car. If it has a `?` or a `*`, it's selected ahead of the numbers that those signs match. That case, spaces and punctuation don't count is only tested.

**Replacements**
- An offered kit is reached from the opened number by the catalog's notices, each followed from old to new. A number that no notice replaces is only offered as itself.
- A kit has every part that its notices call for. Quantities multiply along a chain, and add up for a shared part. A kit's quantity is exactly the number of complete sets in stock.
- A kit fits exactly when all of its parts fit, whatever the old number does. It can ship today exactly when it fits and a whole set is in stock, and is only ruled out if one of its parts is. If it depends on a detail, it has a question to ask, unless all that it lacks is fitting data.
- Every kit that the notices lead to and that's in stock is offered. That doesn't count a set that mixes old and new stock of one part, or that goes back to a number that it has replaced. The proof leaves out two cases, and neither can happen to a number that has no notices:
  - A list that was cut short, which may miss kits. That this only happens at the limits above is only tested.
  - A *tangle*: a loop of notices that gives new kits, as when two parts of one kit stand in for each other. Its offers are only tested, and so is that nothing but a loop counts as one.
- If one of the opened number's own notices can ship as it's written, the first offer can ship today, even in a tangle or a list that was cut short. That every such notice is then among the offers is only tested.
- The offers on an opened page are those of its own number, which stays open through an answer, or a reload that still lists it.
- The results and offers that the screen is drawn from are never left over from an earlier car or catalog.

**How many can ship**
- The list and the opened page have the same figure for a number, and it's never left over from an earlier car, catalog or order.
- The figure is never too high: that many sets, from the page's offers that can ship today, can all be taken from the free stock at once. It's 0 if there's no such offer.
- It's at least as large as the largest of those offers. That it adds them up to their best mix is only tested, as is the choice between `may ship` and `none to ship`. If the page was cut short, the figure can be far too low.

**Orders**
- Results and offers only use the stock that your own lines leave, which is never below 0. That holds after a line is added or removed, a search, an answer, a reload or a placing. A new call frees the lines' parts.
- That placed orders hold their parts is only tested, both for those in orders.csv and for the one that you've just placed. The stock in these rules is what the program finds that they leave.
- Adding to the order, a search, an answer, a reload and a refused placing never change a line's parts, and removing a line leaves the others as they were. The pick list has each part that the lines need, once, with its total.
- A line is `✓` and not short exactly when each of its parts is listed, fits, and has enough stock for the whole order. By how many it's short, and whether it's still offered, are only tested.
- An order is only saved if it has a line, and each of its parts fits and has enough stock in the files as they were just loaded. That a good order is placed, and that its rows are the pick list, are only tested.
- Placing only asks to save an orders.csv that starts with all of the one it loaded, and only if that file hasn't changed since. No other code writes a file. That the save is then whole, and keeps two clerks apart, is only tested.

## What's checked as it runs
Any write to a file other than orders.csv is denied, by the limits in package.stet.

The catalog names the vehicle and every value that parts are judged by. A notice is only applied to a kit that has its old number, no kit is empty, and one notice's quantities are never too large to count. If any of those failed, the key would be undone and the last row would say so.

## What's only tested
Catalogs of up to 12 parts are drawn at random, and saved in the ways that spreadsheets do. These are compared with slow models that share no code with the program:

- The catalog loads as it was written, with each condition, date, quantity and direction of a notice. One mistake in any row refuses it.
- For a drawn car, a search gives the right parts in the right order. Each number has the right offers, with loops or without, and the lists have the right values to choose from.
- All through a call that's typed key by key, the screen has the right headings, counts, marks, sets, stock and figures for how many can ship, on the results and on an opened page. Where there are too many mixes for the model to try, a figure is only checked to lie between the largest offer and their sum.
- When any vehicles, details and values are renamed during a call, a reload or a placing asks again for the right answers, and judges the results and the order by the rest.
- As lines are added, removed and placed, and the car and the stock change, the order has the right marks, shortages and pick list, and is placed just when it should be. Whether a line is still offered has only examples.

On a simulated disk, several clerks place orders at once, each of a placing's calls fails in turn, and the power is cut at each of its writes.

The best mix of up to six offers that share parts is compared with trying every mix. With large stocks, it's checked on kits whose answer is known, and with the offers shuffled.

The rest of a list's order has a slow model too, and typed dates are tried in drawn years. Other tests draw ways of writing a list of names, pasted characters, stray quotes, damaged lines, and long text on the screen. They draw names and notices that are alike, and check just which lines are refused, with the rows shuffled, and how the names are shown. Where no notices share a part, they check that the best offer survives when there are very many. The wording of conditions and reasons, and the warnings, have only examples. Colors aren't tested. The scripts in test/ type into the built program, once with 200,000 parts and 600,000 fitting rows, which load in about a second and take about 450 MB. Placing an order there takes about two seconds, as a reload does. Its list starts with a chain of 5,000 notices, where a new screenful of figures takes 20 to 50 ms. With 200,000 parts and 8,000 engines, a script times "something else" against a named engine, and typing `brake pad` takes under a second with either. Another has six copies of the program place an order at once.

## The code
The rules are in src/fit.stet, kit.stet, offer.stet and supply.stet, with prospect.stet to say which kits to try first. tally.stet says how many can ship in all, by the mix that packing.stet takes and tableau.stet proposes. Searching is in search.stet and pattern.stet. questions.stet has the lists of vehicles and values. order.stet has the call's lines, judgment.stet judges them, and placing.stet saves them. load.stet reads the files, glossary.stet compares their names, app.stet has the state of the interface, and the view files draw it. supply_proof.stet shows why no kit is left out. paper.tests draws catalogs, and caller.tests and boxes.tests have their slow models. NOTES.md has the open questions and the finer rules.
