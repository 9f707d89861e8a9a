# Notes

## Rules that must always hold
1. I'm never told that a part fits while one of its conditions is unanswered, or that it doesn't fit when it still might. So I'm told neither if the part has no fitting data, or if all that's known is that the car was built in the month of a change.
2. A catalog with a mistake in it is refused whole, so a row that can't be read never makes a part fit or a kit look complete.
3. Names that could be misread refuse the catalog, whatever the order of its rows. Those are two spellings of one name, two names that differ by a space between digits, a list that has another of the catalog's names in it, and notices for one old number whose names differ only in punctuation.
4. The answer recorded is always the one that was highlighted. If I type in full a vehicle, or a value that the catalog gives that detail for any vehicle, it's that one, whatever else the catalog lists.
5. No part is judged, and no order is placed, by a recorded vehicle or value that the loaded catalog doesn't name.
6. A part that matches my search is never left out, and spaces and punctuation never stop me from finding a number or a vehicle.
7. The offers on a page are those of the number that I opened, and a replacement is only followed from the old number to the new one.
8. A replacement is only offered as fitting if every part in it fits my car.
9. A kit that's in stock is never left out, unless the screen says that the list was cut short. Even then, if one of the opened number's own notices can ship as it's written, I'm shown something that can ship today.
10. The quantity that I'm promised is the number of complete sets in stock, even when two branches of a kit need the same part.
11. The list and the opened page give the same figure for how many can ship for a number, and it's never left over from an earlier car, catalog or order.
12. I'm only offered what's left after my own lines and the placed orders that haven't shipped.
13. A line's parts never change, whatever happens to the car or the catalog.
14. An order is only placed if every part of it fits the car and is free at that moment, even when two clerks place theirs at once.
15. An order is saved whole or not at all, and earlier orders are never lost.
16. No file of the catalog but orders.csv is ever written.

## Other rules

### The files
- fitment.csv and replacements.csv can't have extra columns, which could hold conditions. The other three files can.
- A file with no headings is a mistake, even an empty orders.csv.
- A file's separator is a comma, a semicolon, a tab or `|`, as its headings show.
- The catalog gives changeover dates to the day, in any year, so "up to March 2014" is refused.
- A second stock row for a part, or a second row for it in one kit, is a mistake and isn't added up. So is a notice that replaces a number by itself.
- A row of orders.csv that has shipped needn't have a listed part. Holding more than the stock isn't a mistake.
- A number or a notice's name that has both a line break and the file's separator is refused, as rows that stray quotes have joined. So is any cell of orders.csv that has a line break and a whole row's worth of separators.

### Numbers and names
- Two numbers that differ only in case, accents, spaces or punctuation are the same part, and can't both be in parts.csv. ½ counts as 1/2, and Ⅳ as IV.
- The name of a vehicle, a detail, a value or a notice ignores case, spaces and invisible characters, and a typeset dash or apostrophe counts as the plain one. A notice's name ignores accents too. Punctuation counts: a 1.6 isn't a 16, and a Ka+ isn't a Ka.
- In rule 3, a no-break space is a space, an invisible character isn't, and ½ isn't a digit: 1 ½ and 1½ are one name.
- Wherever accents are set aside, ø and ł count as o and l, æ and œ as ae and oe, and a full-width character as the plain one. In telling two spellings, ´ and ` count as apostrophes.
- A vehicle, a detail or a value is refused if it looks like a list or a pattern: if it has `*`, `=` or `;`, or a line break, a tab or the word "or" in its middle. `*` is only for a whole vehicle cell.
- To find a list for rule 3, a vehicle or a value is cut at its commas and slashes, and each piece is matched without its accents, hyphens and apostrophes. So "Škoda Fabia/Octavia" is refused beside "Skoda Fabia".
- A list is reported at the line where it first appears, and a pair of spellings or notices where the second does. Both names are given.

### The car
- A build date such as 3/4/2014 or 03/14 is refused as ambiguous.
- A detail's list has the values in this vehicle's rows. Another vehicle's value joins it while it's typed in full, ignoring punctuation.
- A list of vehicles or values opens on the current answer. If that isn't in it, as another vehicle's value isn't, it opens on "not known", and Enter then clears the answer.
- Once something is typed, the list starts with any name that is, whole, what was typed. Then come those that have it in one piece, and then the other matches, all ignoring punctuation. In the first two groups, names that also match with their punctuation come first. Other ties go to the shorter name, and then by the alphabet.
- Accents don't count in what's typed there. Punctuation alone, such as `?` or `+`, leaves the list whole. "Not known" is then highlighted unless a name has that punctuation, or has no letter or digit itself.
- A vehicle that the catalog doesn't name stays "not known", so only parts for any vehicle fit.
- Changing or clearing the vehicle forgets the car's other details.
- "Something else" rules out only the values that were listed when it was chosen.
- A reload that succeeds, placing's too, forgets a vehicle that the catalog no longer names, with the rest of the car, or a value that it no longer gives that detail for any vehicle. The new name is never guessed. The rest of the call stays, "something else" too, and so does an opened number that's still listed.
- "Ask again" names a detail until it's answered, even by "not known", or until the vehicle is changed or the call ends. One that's no longer in the list of details goes with the next vehicle or value that's given. An answer that was only forgotten along with the vehicle isn't named.
- If a reload fails, the earlier catalog stays in use, and the title row says so until one succeeds.

### The results
- A part with no fitting data is under "Depends on a detail", marked `?`. A kit treats it like any part that depends on a detail, but it has no question to ask.
- With no number typed, the results are the parts listed for the vehicle, or every part until one is chosen. A typed number also finds parts for other vehicles, and those with no fitting data.
- The closest number is selected whichever group it's in, so that Enter doesn't open a look-alike.
- A number's own `?` or `*` may be typed in its place, or left out: `ab?12` selects AB-?12.
- A replaced number's figure only counts the offers on its page. It's worked out as if that number alone were ordered, so two rows may count the same stock.
- A row that's slow to work out reads `counting…` for a moment, and the keys go on working.

### An opened number
- Only the parts that ship have to fit. If A is replaced by B and B by C, then C is judged by its own conditions, whatever those of A and B say.
- The leftover stock of a replaced number may ship if it fits. So a recalled part has to be taken out of the stock file.
- Old and new stock of one component aren't mixed in a set. With two old bolts and two new, a kit that needs four can't ship.
- Among offers in one group, those reached by fewer notices come first, and then those with more sets.
- The number's description and its own verdict are each cut at three rows. Its conditions are listed in full below the offers. If it has rows for the car's vehicle, both leave out those for other vehicles.
- A replaced number with too little stock only shows in the trail of notices, unless it's in a loop of them. If A and B replace each other, with no stock, A's page has B under "Not in stock".
- Notices may form a loop. One that would bring a number back from its own replacements isn't followed. If it leads to a number that another branch of the kit has replaced, that number is replaced in the same way.
- The search tries first what looks most shippable, and last a second route to the same parts, which only matters in some loops. If it stops early, or a quantity is too large to count, the page says so, and lists the number's own notices below the offers.

### Orders
- A line knows its numbers and notices as the catalog does, so a number that's punctuated anew is the same part, and a notice that's punctuated anew has gone.
- If the same parts are added to a line that's "no longer offered", as when their notice has been renamed, the line follows the notices of the offer that was just chosen. So it's offered again.
- A line's part that has left the catalog has no fitting data and no stock, so it's `?` and short too. It comes last in the pick list.
- A new order's number is one more than the largest. Its rows follow the file's own separator, columns and line ends, with any extra columns blank. The earlier rows stay byte for byte.
- The caller's name is saved as it's typed, without the spaces around it. One that has only invisible characters is blank.
- Placing waits up to 30 seconds for another clerk's placing to end, and is then refused.
- If the disk reports a failure once the order is already in orders.csv, it counts as placed, with a warning, so that it isn't placed twice. If the program can't tell whether it was saved, it says which number to look for.
- Ctrl-C and signals don't ask before they drop the lines.
