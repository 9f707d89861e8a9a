# Notes

## Open questions about the spec
- **Does a number in the middle of a chain have to fit?** Taken as no. If A is replaced by B and B by C, then C is judged by its own conditions, whatever those of A and B say. Only what would go in the box has to fit.
- **May the leftover stock of a replaced number be shipped?** Taken as yes, if it fits. So a recalled part has to be taken out of the stock file.
- **What if a part is listed twice for a car, and only one listing is fully answered?** It fits. Listings are alternatives, so a question in another one can't change the answer.
- **What does "up to March 2014" mean in a fitting condition?** It could be the whole month or some day in it, and a guess would ship the wrong brakes. So the catalog has to give the day. The caller doesn't.

## Rules that must always hold
1. I'm never told that a part fits while one of its conditions is unanswered. A car built in the month of a change isn't put on either side of it.
2. I'm never told that a part doesn't fit when it still might.
3. A replacement is only followed from the old number to the new one.
4. A replacement is only offered as fitting if every part in it fits my car.
5. The quantity that I'm promised is the number of complete sets in stock, even when two branches of a kit need the same part.
6. Spaces and punctuation never stop me from finding a number or a vehicle.
7. A catalog with a mistake in it is refused whole, so a lost line can't make a part fit or a kit look complete.
