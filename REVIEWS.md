# Reviews

## 9 January 2027, at 971470e

I drove the built page in Chromium, with real clicks and keys, and found one bug.

### Bug: a territory, language or format that's typed but not picked is left out, with no warning

The name stays in its field after Tab, unmarked, as if it counted. It happens when the field has a chip already. Both cases are in the untouched samples, in January 2027.

**A contract is saved without it, and its clash is missed.**

- Input: in "The Last Ice Road", write a new contract from Meridian Media to Tagblatt, and pick Poland, German and Print. Type "Germany" in Territories and press Tab, so that the field reads "Poland × Germany". Turn on Exclusive, and click Save contract.
- Right answer: Germany is in the contract, with "Sold twice" against Fernweh's #3, as it is when Germany is picked with Enter. Or else the page says that Germany wasn't added, before it saves. Finding what's sold twice is SPEC.md's first job, and the form already won't save past such text on Enter, or past a half-typed date.
- What it did: the form said "The seller can grant all of this, and it clashes with nothing", and saved the contract for Poland alone. There was no notice, and no problem on it. Languages and Formats lose a name in the same way.

**May it run? says yes.**

- Input: in "The Salt Harvest", open May it run?, which asks about Fernweh in Germany and Austria. Type "France" in Territories and press Tab.
- Right answer: "Only in part", since Fernweh has nothing in France, or no verdict until the field is settled, as with a half-typed "Through".
- What it did: "Yes, Fernweh may run it", under a field that reads "Germany × Austria × France". The only sign is that "Clear to run" doesn't name France.

### For the owner to decide

README.md allows each of these, but they could hurt a user. I saw them all. Contracts are for the same right unless it says otherwise.

1. **Three buy-backs give a wrong yes.**
   - Owner sells an exclusive to Agency, Agency grants it back non-exclusively, and Owner later sells Agency the exclusive again. Owner is told yes, and no problem is listed.
   - An exclusive goes from Owner to Agency, to Tokyo and back to Owner, and Tokyo has an older licence from Agency. Tokyo is told yes, and no problem is listed.
   - An exclusive goes from Owner to Agency, back to Owner, to Tokyo and to Agency. "Sold twice" is listed, but Owner is told yes.
2. **The tick overwrites a contract's own later ending.** With #1 Owner to Agency, and #2 Agency to Tokyo already ended from 1 October, end #1 from 1 July with the tick. The list doesn't show that #2 has an ending. Reload, and reinstate both. 1 October is gone, and Tokyo is told yes on 1 November.
3. **One element or territory can't be ended by itself.** In "The Salt Harvest", ending the photographer's #2 from 1 March offers no box, and #3 keeps "Never acquired" for Photographs. That's the clutter that the last ticket set out to remove. Editing Photographs out of #3 changes the past too: Fernweh's yes for 9 January becomes a no. A sale that keeps one of two territories isn't listed either.
4. **Left to sell has no caution for "Rest of…".** A party that bought just Ghana, entered as "Rest of Africa", is offered all of that to sell, under "Anything listed here can be sold". May it run? does warn.
5. **Holdings can say "Exclusive, may pass on" where no exclusive can be passed on.** That's for a party with an exclusive for its own use, and a non-exclusive licence that it may pass on.

One more, which README.md doesn't mention: typing "UK" and Enter in Territories picks Ukraine, and the United Kingdom isn't offered. The chip does say Ukraine.

### Tried, and found right

- 120 random works of two elements, some with circles, against a separate model of README.md's rules: each problem's rights, every card's verdict, the list of what falls, and what the tick saved. None had two contracts from one seller to the same buyer, so unclear orders weren't compared.
- Dates: a leap day, 31 June, a half-typed day and a five-digit year. A map click or leaving "Through" blanks a five-digit year, but a notice says so.
- Another tab deleting or ending a contract while End early is open. Undo and shortcuts inside a dialog, and a double click on a notice's Undo. Full storage, which is reported.
- A downloaded file added twice, edited, cut short, empty and with a byte order mark. Paging, sorting, Sell and the CSV in Left to sell. End early and the fitted diagram at a phone's width.
- Size: with 200 contracts and two elements, the slowest steps were Holdings, at 3 seconds, and typing a date in End early, at 6 seconds for eight keys. With 500 works, a change took 0.2 seconds.
