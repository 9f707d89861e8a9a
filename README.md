# Will This Part Fit

This is a full-screen terminal program for the clerk at a parts counter. It sorts parts into those that fit a caller's car, those that don't, and those that depend on a detail that the caller hasn't given yet. Opening an old number follows its replacements to what can be shipped today, and ordering that holds its stock.

## Take a call
Build the program, and start it on a copy of the demo catalog, so that your orders stay out of demo/.

    stet build
    cp -R demo tmp/shop
    tmp/main tmp/shop

A mechanic has a Norda Vela built in March 2014, and a caliper stamped something like "CA 1I8…".

1. Press `v`, type `vela` and press Enter. Press `b`, type `2014-03` and press Enter.
2. Press `/`, type `ca 1i8?` and press Enter twice, which opens CA-1180.
3. Its replacements need the day of build, since the brakes changed on the 17th. Press `a`, add `-20` and press Enter. The page says `Can ship today: 3 in all`.
4. Press `o`, type `2` and press Enter. That adds a line of two sets to the order, and leaves 1.
5. Press `p` to see the order. Press Enter, type `Ann` and press Enter. The screen says `Placed as order 1.`, and the order is in tmp/shop/orders.csv.
6. Press `q` to quit.

## Keys
| Key | What it does |
|-|-|
| `/` | Searches by number or description, ignoring case, spaces and punctuation. `?` stands for one unreadable character, and `*` for several. |
| `v`, `b`, `d` | Choose the vehicle, give the build date (a year, a month or a day), or change any detail. |
| `a` | Answers what the selected or opened part depends on. |
| Arrows, Tab | Move, or go to the next group. |
| Enter, Esc | Open a number, and go back. |
| `o` | Orders from an opened number. Choose an offer with the arrows, and type how many sets. |
| `p` | Shows the order. There the arrows select a line, PgUp and PgDn scroll, `x` removes the line and Enter places the order. `v`, `b` and `d` still work. |
| `n`, `r`, `q` | Start a new call, reload the files, and quit. With unplaced lines, `n` and `q` ask first, and `y` drops the lines. |

In a list of vehicles or values, typing narrows it to the names that have each word, and Enter records the highlighted one. A name from the catalog that's typed in full is always first. If the caller's value isn't there, choose "something else" at the end of the whole list.

## The screen
`✓` fits, `?` depends on a detail, and `✗` doesn't fit. `→` marks a number that has been replaced, and `≈` one that only looks like what was typed (0/O/Q, 1/I/L, 2/Z, 5/S, 6/G, 8/B).

The last column of the results is a part's own stock. For a number marked `→`, it says how many you can send instead. The row's mark is still about the old number itself, so a `✗` row can read `3 can ship`.

- `4 can ship` is the most sets that its leftover stock and its replacements can make together. Offers may share parts, so that can be less than their sum.
- `may ship` means that nothing can ship yet, but something in stock depends on a detail.
- `none to ship` means neither.

If a reloaded catalog no longer names the caller's vehicle or one of their values, the answer is forgotten, and the screen says so, as in `Ask again: Engine`.

## Orders
Your lines hold their parts, and so do placed orders that haven't shipped. All the stock on the screen is what they leave. Lines stay through a reload or a change to the car, and each is marked `✓`, `?` or `✗` again.

- A line is *short* if the whole order needs more of one of its parts than placed orders leave.
- It's *no longer offered* if one of its numbers has left the catalog, or a notice that it followed has gone or has other parts or quantities.

Placing reloads the files, and only goes ahead if every line is `✓`, not short and still offered. Otherwise the screen says why, and the lines stay.

When an order ships, the warehouse should lower stock.csv first, and then write `yes` in orders.csv. The other way round, its parts look free in between.

## The files
A catalog is a folder of four UTF-8 CSV files, which the program only reads, and demo/ has an example of each. The first order makes a fifth, orders.csv. Any mistake refuses the whole catalog, and is reported with its file and line.

| File | Columns | What it has |
|-|-|-|
| parts.csv | number, description, status | It lists every number, old ones too. The status is `current`, `discontinued` or blank. |
| stock.csv | number, quantity | A part that's left out has none. |
| fitment.csv | number, vehicle, built from, built to, conditions | A part fits if all of any one row is met. With no row, it has "no fitting data", and might fit. The vehicle is a name, several joined by `\|`, or `*` for any. Dates are days such as `2014-03-17`, are included, and may be blank. Conditions look like `ABS = yes; Engine = 1.2 \| 1.6; Gearbox != manual`, and can't have a comma. |
| replacements.csv | notice, old, new, quantity | Rows with the same notice and old number make one kit. Different notices are alternatives. |
| orders.csv | order, caller, number, quantity, shipped | It has a row for each part of each order. `order` and `quantity` are whole numbers from 1. `shipped` is blank, or `yes` in any case. |

Write each name in just one way. The catalog is refused in these cases, even if the names really do mean different things:

- Two vehicles, two details or two values of one detail differ only in accents, hyphens, apostrophes or a space between digits, as Škoda and Skoda do, or 11/16 and 1 1/16.
- A vehicle or a value looks like a list that has another one in it, as `diesel/hybrid` does beside `diesel`. Write `|` between names.
- Two notices for one old number differ only in punctuation or a space between digits, as 1.12 and 11.2 do.

## Limits
**Names and answers**
- Names are only checked against each other. VW and Volkswagen are two names, each with its own parts, and so are diesel and deisel. So if a name is changed in only some rows, a wrong part can fit.
- Brackets count as part of a name, so `Engine != (diesel | hybrid)` lets a diesel fit. A list is also taken for one name if it's joined by "and" or `+`, or if no piece between its slashes is listed by itself.
- If every `11/16` becomes `1 1/16` during a call, the caller's answer follows, and isn't asked again.
- Typing part of a name, or one that the catalog lacks, can highlight the wrong one, as `1.6` may 1.6 turbo. Look before you press Enter.
- A build date has to be from 1900 to 2099. Four digits always mean a year, so `1903` isn't March 2019.

**Offers and figures**
- The search for a number's offers stops at 100 offers or 20,000 steps, and its page then says so. The number's own notices that can ship as they're written are still offered, as far as the 100 have room. Anything else may be missed, and the figure for how many can ship may be far too low. Open the newer numbers, or give a missing detail, to see more.
- The search for the best mix of offers stops at 1,000 steps, or if its numbers grow too large, which is rare. The figure can still be sent, and the page warns that there may be more.
- In both cases the list has a warning below the row. But its bottom row can hide that warning until it's selected.
- The page doesn't say which mix reaches its figure. If ordering a set lowers the figure by more than one, remove the line, and take fewer of that offer.
- `o` orders the selected offer, even if it has been scrolled out of sight.

**Files**
- A file that's cut short but still valid is trusted. Two ditto marks in parts.csv or stock.csv can join two rows unnoticed.
- Another clerk's orders count from your next reload, and their unplaced lines don't count. Clerks' programs take turns by a file lock, which has only been tried on one machine.
- A spreadsheet takes no turn, so saving a copy of orders.csv that was opened before an order was placed loses that order. It may also read a caller's name such as `=1+1` as a formula.
- An order can't be saved if orders.csv is a symbolic link.
- A catalog of 200,000 parts and 600,000 fitting rows takes about 450 MB. Loading it, or placing an order, takes a second or two.

## What's proved
The proofs start from the rows as they were read and the answers as they were chosen, and stop at the values that the screen is drawn from. They take two different names to mean two different things.

**The catalog and the car**
- If any row is found to have a mistake, the catalog doesn't load. In one that loads, each number leads to its own part.
- A vehicle, or a value that the catalog gives that detail for any vehicle, is its list's first choice when it's typed in full. A build date outside 1900 to 2099 is never accepted.
- An answer changes only its own detail, except that changing or clearing the vehicle forgets the rest. "Something else" rules out just the values in its list. A search keeps the car, and a new call forgets it.
- A reload forgets just the values that the new catalog doesn't name, or the whole car if it doesn't name the vehicle.

**Fitting and searching**
- A part only fits if every condition of one of its rows is answered and met. However the missing details turn out, neither "fits" nor "doesn't fit" was wrong.
- A part with no fitting data is never said to fit, and never said not to. Any other part that depends on a detail has a question to ask, about a row that could still fit. An exact answer always settles its condition.
- Each part that matches a search is listed once, in its group, and no other is. The selection starts on the closest match. A number that's typed as it's printed is listed, whatever the car.
- With no number typed, no part that might fit is hidden, except that a chosen vehicle's list leaves out those with no fitting data.
- No result, offer or figure is left over from an earlier car, catalog or order.

**Replacements**
- An offered kit is reached from the opened number by the catalog's notices, each followed from old to new. It has every part that they call for, and its quantity is exactly the number of complete sets in stock.
- A kit fits exactly when all of its parts fit, and can ship today exactly when a whole set is in stock too. It's only ruled out if one of its parts is.
- Every kit that's in stock is offered, unless the list was cut short or there's a *tangle*, which is a loop of notices that gives new kits. That doesn't count a set that mixes old and new stock of one part, or goes back to a number that it has replaced.
- If one of the number's own notices can ship as it's written, the first offer can ship today, even in those two cases.
- The list and the page have the same figure for how many can ship. That many sets can all be taken from the free stock at once, and no single offer on the page can ship more.

**Orders**
- Results and offers only use the stock that your own lines leave, and a new call frees it.
- Adding to the order, removing another line, a search, an answer, a reload and a refused placing never change a line's parts. The pick list has each part once, with its total.
- A line is `✓` and not short exactly when each of its parts is listed, fits, and has enough stock for the whole order. An order is only saved if it has lines, and that holds for all of them, by the files as they were just loaded and the answers that those still name.
- Placing only asks to save an orders.csv that starts with all of the one it loaded, and only if that file hasn't changed since. No other code writes a file.

A few more rules are checked as the program runs. package.stet denies a write to any file but orders.csv. The catalog has to name each value that parts are judged by, a notice is only applied to a kit that has its old number, no kit is empty, and one notice's quantities can be counted. If one of those four failed, the key would be undone, and the last row would say so.

## What's only tested
- **Loading.** Tests cover reading a row, telling what's a mistake, which names count as the same, and that a good catalog loads with all of its rows and names. Some use catalogs of up to 12 parts, drawn at random and saved in the ways that spreadsheets do.
- **The car and the search.** Slow models check what matches part of a number or a description, the rest of a list's order, and "Ask again". Drawn dates check that a good build date is accepted, and means the right days.
- **Replacements.** Slow models check the offers in a tangle, that only a loop counts as one, that a figure is the best mix, and the choice between `may ship` and `none to ship`. Examples check that a list is only cut short at its limits, and still has the number's own notices.
- **Orders.** Tests cover that placed orders hold their parts, by how many a line is short, whether it's still offered, and that a good order is placed, with the pick list as its rows. On a simulated disk, several clerks place orders at once, each call fails in turn, and the power is cut at each write.
- **The screen.** Drawn calls are typed key by key, and the screen is compared with the models. Other tests check that a key acts on what's highlighted. The wording and the warnings have only examples, and colors aren't tested.
- **The built program.** The scripts in test/ take calls on 200,000 parts, time "something else" among 8,000 engines, and have six copies place an order at once.

`stet prove --thorough` runs the proofs, and `stet test --thorough --scripts` runs the tests.

## The code
NOTES.md has the rules that must always hold, and the finer ones. The modules are in src/, with their tests.

| Job | Modules |
|-|-|
| Loading the catalog | load, sheet, listings, catalog |
| Comparing and keeping names | spelling, glossary, names |
| Describing the car, and judging a part | questions, build_date, fit |
| Searching | search, pattern, lookup |
| Following replacements | supply, supply_proof, survey, prospect, kit, offer |
| Counting how many can ship | tally, packing, tableau |
| Taking and placing an order | order, judgment, placing |
| The screen | app, view and the other views, rows, widgets, looks, wording |
| Helping the tests | counter, keyboard, samples, paper, and the slow models caller and boxes |
