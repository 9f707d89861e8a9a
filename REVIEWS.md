# Reviews

## 2027-01-08, at f97d15f
Two bugs. All that's below was seen in the built program, at 80 × 24 unless it says otherwise. In the small catalogs, every part is for any vehicle unless conditions are given.

### What I tried
- The README's call and order, a pasted name with quotes and a line break, and windows down to 1 × 1.
- The last column for 3,200 drawn old numbers, with shared parts, loops, leftovers and open details, in a tall window. Each agreed with a model of my own that tries every kit and every mix.
- Kits of up to 200 replaced parts, parts that replace each other, and a catalog of 200,000 parts with 50,000 kits.
- Eight clerks placing at once, with stock for three. Just three were placed.
- orders.csv in twelve forms, some cut short. Files reached through links, and a folder that's replaced or edited during a call.

### Bugs
**1. If a name is respelled during a call, a part that's ruled out is said to fit, and can be ordered.**
- Input: in a copy of the demo, choose the Norda Vela, open WP-3020, press `a` and answer 2.0 diesel. It's `✗`, by `Engine != 2.0 diesel`. Change every `2.0 diesel` in fitment.csv to `2.0-diesel`, and press `r`.
- Right answer: it's still `✗`, or the engine has to be asked again. The car hasn't changed, and README.md calls these two spellings of one name. By rule 18 of NOTES.md, every part of a placed order fitted the car.
- What it did: it showed "✓ This number fits", "Can ship today" and "✓ Engine: not 2.0-diesel", for a car shown as "Engine: 2.0diesel". There was no warning, and one was placed as order 1.
- It goes the other way too, against rule 2. With the Vela chosen, change `Norda Vela` to `Norda Véla` and reload. The list falls from 22 parts to 1, and a search for CA-1180 gives `✗`, "not for this vehicle" and `none to ship`.

**2. The list's bottom row gives a figure that was cut short without its warning.** This one is minor.
- Input: parts.csv starts with 14 plain parts, and then KIT, which has no stock. One notice replaces KIT by one each of S0 to S7. Each S has 1 in stock, and is replaced by a T of its own, with 50 in stock. Start the program.
- Right answer: `51 can ship`, or a lower figure with a warning. README.md says that "both the row and the page warn that there may be more", and see rule 10.
- What it did: the bottom row read `✓ KIT → … 1 can ship`, and nothing on the screen said that it was cut short. The warning came into sight once the row was selected.

### For the owner to decide
These are documented limits, or could fairly be meant, but each could hurt a user. The worst come first.

1. **Should a space between digits count in a value?** `Bore = 11/16` and `Bore = 1 1/16` are two real sizes of wheel cylinder, but load as one value. The list has only 11/16. With that answer both parts are `✓`, and the larger one's page says "Bore: 11/16".
2. **Should a list that's joined by "and" be refused?** A part with `Engine != diesel and hybrid` is `✓` for a diesel, though diesel is listed by itself.
3. **Should a reload warn when orders have gone from orders.csv?** Place orders 1 and 2, and then save a copy from before order 2 over the file, as a spreadsheet would. The same running program sells order 2's parts again, under the same number. A missing orders.csv frees everything, also without a word.
4. **Is the limit of 100 offers good enough for the figure?** The kit of bug 2, with just eight replaced parts, reads `1 can ship` where 51 can. With seven it reads 3. There's a warning, but the all-new kit, of 50 sets, isn't on the page to be ordered. Order the 1, and the figure rises to 50. README.md's advice, to open the newer numbers, only gives the parts one by one.
5. **Should the page say which offers reach its figure?** OLD is replaced by A + B, or A, or B, with 5 of each in stock. It's "10 in all". Order the first offer's 5 sets, and nothing more can ship, though the caller was promised 10.
6. **Should `o` act on an offer that's scrolled out of sight?** With two kits of 11 parts, press `o` and then PgDn twice. Only the second kit is shown above "How many sets?", but typing 2 adds the first. Likewise `x` removes a line whose first row has been scrolled away.
7. **Should a file that may be half written be trusted?** With the demo's replacements.csv cut after line 4, CA-1180 is "5 in all", as a caliper with no carrier or bolts. With fitment.csv cut just before `ABS = yes`, WB-6150 fits with ABS unanswered. Both are still valid CSV, so rule 7's "a lost line can't make a part fit or a kit look complete" only covers lines with a mistake.
8. **Should ditto marks in an extra column of stock.csv be refused?** With a `bin` column, the rows `BD-280/V,4,"` and `BP-4520,7,"` load as one, and BP-4520 reads `out of stock`.
9. **Should orders.csv be allowed to be a link?** If it links to another file in the folder, the catalog loads, but placing is refused with "access is denied". A file that links out of the folder stops the program from starting.
10. **Is 0.6 s a key too slow on a large page?** With no vehicle chosen, 20 presses of Down took 13 s on the page of a kit with several replaced bolts, each with leftover stock and 12,000 fitting rows.

## 2027-01-08, second review, at 2289ae0
One new bug, which is about speed. The code hasn't changed since the review above, so its two bugs are still open, and I looked elsewhere. All that's below was seen in the built program.

### What I tried
- 240 drawn calls on the demo, each typed key by key and then all at once. Both ways gave the same last screen and the same orders.csv.
- Placing a line after its catalog was reordered, punctuated anew or emptied, or its notice was changed, reversed or lost a number. Each was placed or refused rightly, and a refused one was placed once the files were put back.
- Killing the program about when it saves, 29 times, with 500,000 rows in orders.csv. Each order was whole or absent. Suspending a clerk in the middle of a save had both clerks refused as busy, with nothing saved.
- A hang-up, SIGTERM and Ctrl-Z. Escape codes, Japanese and very long numbers in the catalog. An orders.csv with a byte order mark, bare CRs or an open quote, and one that's a folder or a dangling link.
- Build dates at each edge, values that a list doesn't have, 30,000 vehicles, 8,000 values of one detail, and a reload with 600,000 mistakes.

### Bugs
**1. On a large catalog, answering "something else" makes a search take up to minutes.**
- Input: 200,000 parts, P-000000 and on, each described as "Front brake pad set". Each has three fitting rows such as `P-000000,Car 17,,,Engine = E0042`, drawn from 2,000 vehicles and the number of engines below. Leave the vehicle not known, as for one that the catalog doesn't name. Press `d`, choose Engine, page down to "something else" and press Enter. Then press `/` and type a search.
- Right answer: the results in under a second, as before that answer. It's a catalog of the size that README.md and the ticket name.
- What it did: the screen fell behind the keys, for these times in all.

| Engines | The answer | `p-012345` | `brake pad` | Either search, before the answer |
|-|-|-|-|-|
| 200 | 0.5 s | 1.3 s | 4 s | 0.5 s at most |
| 1,000 | 1.5 s | 5 s | 19 s | 0.5 s at most |
| 8,000 | 14 s | 51 s | 157 s | 0.5 s at most |

### For the owner to decide
The worst come first.

1. **Should a year that no car has be refused?** `03/14` is refused as ambiguous, but `0314` and `1403` are taken as years. In the demo, a Vela of March 2014 then lands before the change of brakes: BP-4410 is `✓`, BP-4520 is `✗`, and an order for the 280 mm caliper is placed. The slip `2104-03` lands after it. The only sign is the top of the screen, as in "Built: 0314".
2. **Should Enter record another value when the typed one isn't in the list?** The Vela's rows only name the engine `1.6 turbo`, and the Kite's name `1.6`. For a Vela, typing `1.6` and Enter records 1.6 turbo, so the turbo's part is `✓` and the right one is `✗`. So rule 8's "listed" only means listed for this vehicle. Likewise `1.6` records `2.0 16V`, and `Ford Ka+` records Ford Ka, when those are the only matches.
3. **Should "something else" be easier to reach?** It's the right answer for both engines in question 2, but it's hidden once a letter or digit is typed, and typing `something` finds nothing. It's last in the list, and End doesn't go there, so with 1,000 engines it takes over 100 presses of PgDn.
4. **Should brackets around a list be refused?** A part with `Engine != (diesel | hybrid)` is `✓` for a diesel, though both engines are listed by themselves. So is one with `Engine != diesel.`, or with a full-width bar. The other way round, `Engine = 1.2; Engine = 1.6` loads, though no car could meet it, and is `✗` for a 1.2.
5. **Should ditto marks in a description be refused?** The rows `BP-2,",` and `BP-3,",discontinued` of parts.csv load as one, if no other file names BP-3. A search for BP-3 then selects `✓ BP-2`, with no `≈`.
6. **Should a caller's name be saved if it reads as a formula?** The name `=1+1` goes into orders.csv as it is, and the warehouse may open that in a spreadsheet.
7. **Should a space between digits count in a notice's name?** `SB 1 12` replaces OLD by A, and `SB 11 2` by B. They load as one kit of A + B, where 1.12 and 11.2 would be refused. With 3 A and 5 B, the page says "3 in all" and not 8.
8. **Should a set mix old and new stock, now that the caller takes them alike?** With 3 old bolts and 3 new, the bolt reads `6 can ship`, but a kit of four of it reads `none to ship`.
9. **Should a whole look-alike be selected ahead of a partial one?** With CA-11805 listed before CA-1180, typing `ca118o` selects CA-11805.
10. **Should a description be found by its separate words?** In the demo, `front pads` finds nothing, though three parts are "Front brake pads". The list of vehicles does match word by word.
11. **Is 50 ms a key too slow after a failed reload?** On a catalog of 200,000 parts, rewrite all 600,000 dates as `01/01/2010`, as a spreadsheet would. Press `r`, and close the list of mistakes. 40 presses of Down then take 2 s, where they took 0.02 s.
