# Notes

## Open questions about the spec
- **Should a reload ask again if a name gains or loses a space between digits?** If every 11/16 becomes 1 1/16 during a call, so does the caller's answer, though one catalog can't have both. Taken as: no, since the ticket says of a reload that "case and spaces still don't count".

## Rules that must always hold
1. I'm never told that a part fits while one of its conditions is unanswered. A car built in the month of a change isn't put on either side of it.
2. I'm never told that a part doesn't fit when it still might.
3. A replacement is only followed from the old number to the new one.
4. A replacement is only offered as fitting if every part in it fits my car.
5. The quantity that I'm promised is the number of complete sets in stock, even when two branches of a kit need the same part.
6. Spaces and punctuation never stop me from finding a number or a vehicle.
7. A catalog with a mistake in it is refused whole, so a lost line can't make a part fit or a kit look complete.
8. If I type in full a vehicle, or a value that the catalog gives that detail for any vehicle, Enter records that one, whatever else the catalog lists.
9. The answer recorded is always the one that was highlighted.
10. A part that matches my search is never left out. Nor is a kit that's in stock, unless the screen says that the list was cut short.
11. The offers on a page are those of the number that I opened.
12. A catalog with two spellings of one name, a list that has another of its names in it, or notices for one old number whose names differ only in punctuation, is refused, whatever the order of its rows.
13. A part with no fitting data is never said to fit, and never said not to.
14. If one of the opened number's own notices can ship as it's written, I'm shown something that can ship today.
15. I'm only offered what's left after my own lines and the placed orders that haven't shipped.
16. A line's parts never change, whatever happens to the car or the catalog.
17. No order is placed that takes more of a part than is free, even when two clerks place theirs at once.
18. Every part of a placed order fitted the car when it was placed.
19. An order is saved whole or not at all, and earlier orders are never lost.
20. No file of the catalog but orders.csv is ever written.
21. The list and the opened page give the same figure for how many can ship for a number.
22. That figure is never left over from an earlier car, catalog or order.
23. No part is judged, and no order is placed, by a recorded vehicle or value that the loaded catalog doesn't name.
24. Two names that differ by a space between digits are never loaded as one.

## Other rules
- Only the parts that ship have to fit. If A is replaced by B and B by C, then C is judged by its own conditions, whatever those of A and B say.
- The leftover stock of a replaced number may ship if it fits. So a recalled part has to be taken out of the stock file.
- Old and new stock of one component aren't mixed in a set. With two old bolts and two new, a kit that needs four can't ship.
- One fully met fitting row is enough, even if another row for the part is unanswered.
- A part with no row in fitment.csv is under "Depends on a detail", marked `?`, as "no fitting data". A kit treats it like any part that depends on a detail, but it has no question to ask.
- The catalog gives changeover dates to the day, so "up to March 2014" is refused. The caller may give only a month or a year.
- With no number typed, the results are the parts listed for the vehicle, or every part until one is chosen. A typed number also finds parts for other vehicles, and those with no fitting data.
- The closest number is selected whichever group it's in, so that Enter doesn't open a look-alike.
- A number's own `?` or `*` may be typed in its place, or left out. Its other punctuation still doesn't count (rule 6), so `ab?12` selects AB-?12.
- Two numbers that differ only in case, accents, spaces or punctuation are the same part, and can't both be in parts.csv. ½ counts as 1/2, and Ⅳ as IV.
- In fitment.csv, vehicles, details and values ignore case, spaces and invisible characters, but not punctuation: a 1.6 isn't a 16. A typeset dash or apostrophe counts as the plain one.
- In rule 24, a no-break space is a space, an invisible character isn't, and ½ isn't a digit: 1 ½ and 1½ are one name. A space between digits doesn't count in a part number, or in what's typed.
- A vehicle, a detail or a value is refused if it looks like a list or a pattern: if it has `*`, `=` or `;`, or a line break, a tab or the word "or" in its middle. `*` is only for a whole vehicle cell.
- A piece of a name between its commas or slashes is matched without its accents, hyphens and apostrophes. So "Škoda Fabia/Octavia" is refused beside "Skoda Fabia".
- Punctuation alone, such as `?` or `+`, leaves a list of vehicles or values whole. "Not known" is highlighted unless a name has that punctuation, or has no letter or digit itself.
- A list opens on the current answer. If that isn't in it, as another vehicle's value isn't until it's typed, it opens on "not known".
- A vehicle that the catalog doesn't name stays "not known", so only parts for any vehicle fit.
- Accents don't count in what's typed into the list of vehicles or values.
- Wherever accents are set aside, ø and ł count as o and l, æ and œ as ae and oe, and a full-width character as the plain one. In telling two spellings, ´ and ` count as apostrophes.
- A notice's name ignores case, spaces, accents and invisible characters, and a typeset dash or apostrophe counts as the plain one.
- A number or a notice's name that has both a line break and the file's separator is refused, as rows that stray quotes have joined. So is any cell of orders.csv that has a line break and a whole row's worth of separators.
- A second stock row for a part, or a second row for it in one kit, is a mistake and isn't added up. So is a notice that replaces a number by itself.
- fitment.csv and replacements.csv can't have extra columns, which could hold conditions. The other three files can.
- A build date such as 3/4/2014 or 03/14 is refused as ambiguous. The limit on its year doesn't apply to the catalog's dates.
- Changing or clearing the vehicle forgets the car's other details.
- "Ask again" names a detail until it's answered, even by "not known", or until the vehicle is changed or the call ends. One that's no longer in the list of details goes with the next vehicle or value that's given. An answer that was only forgotten along with the vehicle isn't named.
- "Something else" rules out only the values that were listed when it was chosen.
- Offers are alternatives that may share stock, so their quantities don't add up. A replaced number's figure is the most sets that its offers under "Can ship today" can make at once. Two kits that each have 3 sets, but need the same 3 carriers, are `3 can ship`.
- A row whose page was cut short has the usual words, for the offers that the page has. A line below the row says that there may be more.
- Each replaced number's figure is worked out as if it alone were ordered, so two rows may count the same stock.
- Among offers in one group, those reached by fewer notices come first, and then those with more sets.
- An opened number's description and its own verdict are each cut at three rows. Its conditions are listed in full below the offers.
- A replaced number with too little stock only shows in the trail of notices, unless it's in a loop of them. If A and B replace each other, with no stock, A's page has B under "Not in stock".
- Notices may form a loop. One that would bring a number back from its own replacements isn't followed. If it leads to a number that another branch of the kit has replaced, that number is replaced in the same way.
- Nested alternatives multiply, so the search stops at 100 offers or 20,000 steps, trying first what looks most shippable. A second route to the same parts, which only matters in some loops, is tried last. The screen says so when it stops early, or when a quantity is too large to count, and then lists the number's own notices below the offers.
- The stock and other clerks' orders are as they were at the last load. Their unplaced lines hold nothing here. A reload, which placing also does, keeps the call, less the answers that rule 23 has it forget. If it fails, the earlier catalog stays in use, and the title row says so until one succeeds.
- A line knows its numbers and notices as the catalog does, so a number that's punctuated anew is the same part, and a notice that's punctuated anew has gone.
- If the same parts are added to a line that's "no longer offered", as when their notice has been renamed, the line follows the notices of the offer that was just chosen. So it's offered again.
- A line's part that has left the catalog has no fitting data and no stock, so it's `?` and short too. It comes last in the pick list.
- An orders.csv that's there but has no headings is a mistake, as it is for the other files.
- A new order's rows follow the file's own separator, columns and line ends, with any extra columns blank. The earlier rows stay byte for byte.
- The caller's name is saved as it's typed, without the spaces around it. One that has only invisible characters is blank.
- Placing waits up to 30 seconds for another clerk's placing to end, and is then refused.
- If the disk reports a failure once the order is already in orders.csv, it counts as placed, with a warning, so that it isn't placed twice.
- Ctrl-C and signals don't ask before they drop the lines.
