# Reviews

## 2027-01-07, of 73278af
**No bug was found.**

### What was tried
- 30,000 small inventories with sets, bequests, marks, terms, ties and shares of 0, against a separate model of NOTES.md that tries every plan. The fates, balances, accounts and schedules that the command printed all matched.
- 6,200 families with 42 items, each built around a plan with no sales. At least six got a plan that sold the cabin and gave up more value (1 below).
- Repeated keys, odd numbers and shares, the largest amounts, and names with accents, control characters or the program's own words.
- Files that were cut short, doubled, linked, piped or not UTF-8, a full disk, and a caller in another project.
- Time, with nobody able to pay. 10,000 items among ten heirs took under 3 s, and 100,000 among four up to 15 s. For many heirs, see 7.

### For the owner to decide
README.md or NOTES.md allows each of these, but it could hurt someone. Unless a case says otherwise, the estate has no cash, Ann and Ben have half each, and a limit that isn't given is 0.

1. **The cabin can be sold though the family could keep it.** Ann, Ben, Cleo, Dan and Eve have a fifth each. Ann's cash limit is 7,000, and Dan's is 2,000. The cabin is appraised at 30,000, the piano at 9,000, and things 1 to 40 at 100 times their number. Each would sell for 70% of that, and the heirs value each at 100%, 95%, 90%, 85% and 80% in turn. The cabin is "sold for 21,000.00, to meet the cash limits". Yet the plan below sells nothing, is within every limit, and gives up 11,095 of value in place of 14,770. The summary only says that another plan "might give up less value", and the statements say nothing.
   - Ann takes the cabin and pays 6,953.
   - Dan takes the piano, 1, 3, 5, 8, 9, 10, 15, 16, 23, 25, 30 and 40, and pays 1,913.
   - Ben takes 4, 20, 21, 24, 27, 28, 29, 35 and 36, Cleo takes 2, 13, 17, 19, 22, 26, 32, 33, 34 and 39, and Eve takes the rest.
2. **Overstating a keepsake's value gets it free.** The estate has 4,000 in cash, and letters that would fetch nothing. Ben values them at 0. If Ann values them at 1,000, she gets them and 1,750.00. If she writes 100,000, she gets them free and 2,000.00, so Ben loses 250.00. An heir who wants a free lot gets nothing for it either: with 8,000 in cash, and the letters valued at 10,000 by Ann and 9,000 by Ben, Ann gets them free and each receives 4,000.00.
3. **A token valuation takes a keepsake from its winner.** Ann values those letters at 10,000. If Ben (cash limit 1) values them at 0, she keeps them. If he writes 1, he gets them and pays her 0.50.
4. **A statement can give away another heir's exact valuation.** The only item is a cabin that would sell for 60,000. Ann (cash limit 90,000) values it at 101,234 and Ben at 80,000. Ben's surplus of 5,308.50 is a quarter of the difference. It can happen with more heirs too: Ann, Ben and Cleo have a third each and value it at 100,000, 90,000 and 81,234, and only Cleo has cash (90,000). Ann's balance of 27,078.00 is a third of Cleo's figure.
5. **Two heirs can each be told that they get the "Piano".** The set "Piano" has the item "Piano", which is left to Ben, and a "Stool". Ann wins the stool. Her statement says "You receive", then "Piano", with "- Stool" below it, and doesn't mention Ben's bequest. Only the summary has a note.
6. **The cabin is sold when a wait limit is 1.00 too low, though another plan on credit fits.** The terms are 10 years at 0%. A cabin and a boat would sell for 60,000 and 9,000. Ann (yearly limit 10,000) values them at 100,000 and 10,000, and Ben (wait limit 44,999) at 60,000 and 10,000. The cabin is sold, and the summary says that 1.00 of room is missing. With the boat going to Ben, Ann would keep the cabin and owe just 35,000.
7. **A hundred heirs can take minutes.** 200 items among heirs with no cash, who each value them on their own scale, took 3 s with 20 heirs, 24 s with 50 and 187 s with 100. Each statement divides the estate again.
8. **A set that's spelled two ways is split, with no warning.** Two items are in "Tea set", and two in "Tea set" with a no-break space, as pasted text can have. Ann gets one "Tea set" and Ben another. A misspelling is only caught if it leaves a set of one.
9. **A marked item's valuation can refuse the inventory,** though the ticket calls it "allowed and unused". A sofa with a sale price of 0 is marked, and Ann values it at 100. This is the third open question in NOTES.md.

## 2027-01-08, of a43f83b
This looked where the review above didn't. **One bug was found, which affects callers of the library and not the command.**

### The bug
**An Inventory that's built in cents, as README.md says, comes out 100 times too large.**
- Input: README.md's own library example, with the same figures, built as an Inventory and passed through `to_estate` to `divide`. The piano has `sale_price: 4_000_00`. Ann (2/3, `cash_limit: 5_000_00`) values it at `9_000_00`, and Ben (1/3, `cash_limit: 0`) at `6_300_00`.
- The right answer: `division.cash` is `[-240000, 240000]`, so Ann pays 2,400.00. "The library" says that "amounts are in cents", with no exception, and recommends `Inventory.to_estate` for figures that people enter.
- What it did: it compiled and ran with no warning, and gave `[-24000000, 24000000]`. Ann's statement ends "You pay 240,000.00. Your limit is 500,000.00." The answer is right if the figures are written as `4_000` and so on. README.md may be the side that's wrong, since heirlooms.stet only says that "an Estate's amounts are in cents". Neither gives an Inventory another unit.

### What was tried
- 3,750 estates of 15 to 42 lots and two to four heirs, with someone short, against a separate exact solver. Every plan was the best.
- 300 estates of 121 to 2,401 lots, each built around a plan with no sales (2 below).
- 1,400 families of about 42 items, to see the search miss a plan that spares the heirs who aren't short. It never did.
- 20,000 small estates. Those with a moved lot were divided again with the items reversed, with a limit raised, and with the sold lots marked (3, 5 and 6).
- `null` and the wrong kind of JSON value in most fields, and wrong command lines.
- From another project: an Inventory built in code, one written to JSON and read back, and an Estate with its parts scaled up to the limit.
- Time, on 1,200 estates of 42 to 10,000 items and up to ten heirs, valued in eight ways. The slowest took 11 s, or 7 s among those with 42 items.

### For the owner to decide
The documents or a ticket allow each of these, but it could hurt someone. The defaults are as in the review above.

1. **Writing 0, as an heir is told to, can cost them most of their share.** README.md and the refusal for a missing valuation both say to write 0 for an item that they don't want. Four heirs have a quarter each of a cabin that would sell for 70,000. Ann (cash limit 90,000), Ben and Cleo value it at 100,000, and Dan writes 0. Dan receives 6,250.00, and Ben and Cleo 31,250.00 each. A sale would bring him 17,500.00, and writing 70,000 brings him 19,375.00. Nothing warns him or the executor.
2. **Above 1,000 lots, the cabin can be sold even when it's easy to keep.** Ann (cash limit 20,000) and Ben both value a cabin at 120,000 and each of 1,000 books at 100. Everything would sell for 70% of that. The cabin is sold for 84,000.00, which loses 36,000, though Ann could take it, leave Ben the books and pay 10,000. With 999 books she keeps it. The cabin was sold despite a better plan in 30 of 120 estates above that size, and in none of 180 below it. The summary only says that another plan "might give up less value", and README.md doesn't mention the threshold.
3. **Dividing again after a sale can force another sale, even if it fetched more.** A cabin, a boat, a piano and a clock would sell for 42,000, 30,000, 14,000 and 5,000. Ann (cash limit 10,000) values them at 60,000, 60,000, 20,000 and 15,000, and Ben at 90,000, 48,000, 0 and 0. Only the cabin is sold, and Ben gets the boat. It fetches 43,000, so the executor marks it at that price, as README.md says. Now Ann gets the boat, and the piano is sold "to meet the cash limits", though the first plan is still affordable. The same happens at 42,000.
4. **The summary doesn't say that the search gave up, if instalments then weren't used.** The terms are 10 years at 0%. Ann (yearly limit 11,000) values a cabin at 200,000, and things 1 to 40 at 100 times their number. Ben values each at 90% of that, and each would sell for 70%. With Ben's wait limit at 200,000, the summary says that there were too many plans. At 100,000 the cabin is sold, and it only says that the heirs would have to wait for 9,992.50 more, a figure from that same unfinished search. NOTES.md says that giving up is reported, but the instalments ticket asked for no other change to the text. No case was found in which giving up cost the cabin here.
5. **Offering more cash can get another heir's lot sold.** Ann, Ben and Cleo have a third each, and Ann and Ben have cash limits of 10,000. A piano would sell for 10,000, and they value it at 16,000, 20,000 and 20,000. A clock would sell for 7,000, and they value it at 8,000, 0 and 15,000. The clock is sold, and Ann gets the piano. If Cleo offers 1,000, the piano is sold and Ann gets the clock. All three are worse off, and Ben's cash falls from 7,666.67 to 4,222.23.
6. **The order of the items can decide which is sold.** A cabin and a boat would each sell for 30,000. Ann values each at 90,000, and Ben (cash limit 30,000) at 60,000. Whichever is listed second is sold. NOTES.md has no rule for that tie.
7. **A cabin that's valued at `100.000` is valued at 100.00,** with no warning, so an heir who writes thousands with a point loses it. `"1,000"` is refused, but as `"heirs[1].valuations.*": isn't valid`, which names no item.
