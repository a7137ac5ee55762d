# Reviews

## 2027-01-07, of 73278af
**No bug was found.**

### What was tried
- 30,000 small inventories with sets, bequests, marks, terms, ties and shares of 0, against a separate model of NOTES.md that tries every plan. The fates, balances, accounts and schedules that the command printed all matched.
- 6,200 families with 42 items, each built around a plan with no sales. At least six got a plan that sold the cabin and gave up more value (1 below).
- Repeated keys, odd numbers and shares, the largest amounts, and names with accents, control characters or the program's own words.
- Files that were cut short, doubled, linked, piped or not UTF-8, a full disk, and a caller in another project.
- Time, with nobody able to pay. 10,000 items among ten heirs took under 3 s, and 100,000 among four up to 15 s. For many heirs, see 7.

### For the owner to decide
README.md or NOTES.md allows each of these, but it could hurt someone. Unless a case says otherwise, the estate has no cash, Ann and Ben have half each, and a limit that isn't given is 0.

1. **The cabin can be sold though the family could keep it.** Ann, Ben, Cleo, Dan and Eve have a fifth each. Ann's cash limit is 7,000, and Dan's is 2,000. The cabin is appraised at 30,000, the piano at 9,000, and things 1 to 40 at 100 times their number. Each would sell for 70% of that, and the heirs value each at 100%, 95%, 90%, 85% and 80% in turn. The cabin is "sold for 21,000.00, to meet the cash limits". Yet the plan below sells nothing, is within every limit, and gives up 11,095 of value in place of 14,770. The summary only says that another plan "might give up less value", and the statements say nothing.
   - Ann takes the cabin and pays 6,953.
   - Dan takes the piano, 1, 3, 5, 8, 9, 10, 15, 16, 23, 25, 30 and 40, and pays 1,913.
   - Ben takes 4, 20, 21, 24, 27, 28, 29, 35 and 36, Cleo takes 2, 13, 17, 19, 22, 26, 32, 33, 34 and 39, and Eve takes the rest.
2. **Overstating a keepsake's value gets it free.** The estate has 4,000 in cash, and letters that would fetch nothing. Ben values them at 0. If Ann values them at 1,000, she gets them and 1,750.00. If she writes 100,000, she gets them free and 2,000.00, so Ben loses 250.00. An heir who wants a free lot gets nothing for it either: with 8,000 in cash, and the letters valued at 10,000 by Ann and 9,000 by Ben, Ann gets them free and each receives 4,000.00.
3. **A token valuation takes a keepsake from its winner.** Ann values those letters at 10,000. If Ben (cash limit 1) values them at 0, she keeps them. If he writes 1, he gets them and pays her 0.50.
4. **A statement can give away another heir's exact valuation.** The only item is a cabin that would sell for 60,000. Ann (cash limit 90,000) values it at 101,234 and Ben at 80,000. Ben's surplus of 5,308.50 is a quarter of the difference. It can happen with more heirs too: Ann, Ben and Cleo have a third each and value it at 100,000, 90,000 and 81,234, and only Cleo has cash (90,000). Ann's balance of 27,078.00 is a third of Cleo's figure.
5. **Two heirs can each be told that they get the "Piano".** The set "Piano" has the item "Piano", which is left to Ben, and a "Stool". Ann wins the stool. Her statement says "You receive", then "Piano", with "- Stool" below it, and doesn't mention Ben's bequest. Only the summary has a note.
6. **The cabin is sold when a wait limit is 1.00 too low, though another plan on credit fits.** The terms are 10 years at 0%. A cabin and a boat would sell for 60,000 and 9,000. Ann (yearly limit 10,000) values them at 100,000 and 10,000, and Ben (wait limit 44,999) at 60,000 and 10,000. The cabin is sold, and the summary says that 1.00 of room is missing. With the boat going to Ben, Ann would keep the cabin and owe just 35,000.
7. **A hundred heirs can take minutes.** 200 items among heirs with no cash, who each value them on their own scale, took 3 s with 20 heirs, 24 s with 50 and 187 s with 100. Each statement divides the estate again.
8. **A set that's spelled two ways is split, with no warning.** Two items are in "Tea set", and two in "Tea set" with a no-break space, as pasted text can have. Ann gets one "Tea set" and Ben another. A misspelling is only caught if it leaves a set of one.
9. **A marked item's valuation can refuse the inventory,** though the ticket calls it "allowed and unused". A sofa with a sale price of 0 is marked, and Ann values it at 100. This is the third open question in NOTES.md.
