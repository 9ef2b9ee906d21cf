# Reviews

## 9 January 2027, at 971470e

I drove the built page in Chromium, with real clicks and keys, and found one bug.

### Bug: a territory, language or format that's typed but not picked is left out, with no warning

The name stays in its field after Tab, unmarked, as if it counted. It happens when the field has a chip already. Both cases are in the untouched samples, in January 2027.

**A contract is saved without it, and its clash is missed.**

- Input: in "The Last Ice Road", write a new contract from Meridian Media to Tagblatt, and pick Poland, German and Print. Type "Germany" in Territories and press Tab, so that the field reads "Poland × Germany". Turn on Exclusive, and click Save contract.
- Right answer: Germany is in the contract, with "Sold twice" against Fernweh's #3, as it is when Germany is picked with Enter. Or else the page says that Germany wasn't added, before it saves. Finding what's sold twice is SPEC.md's first job, and the form already won't save past such text on Enter, or past a half-typed date.
- What it did: the form said "The seller can grant all of this, and it clashes with nothing", and saved the contract for Poland alone. There was no notice, and no problem on it. Languages and Formats lose a name in the same way.

**May it run? says yes.**

- Input: in "The Salt Harvest", open May it run?, which asks about Fernweh in Germany and Austria. Type "France" in Territories and press Tab.
- Right answer: "Only in part", since Fernweh has nothing in France, or no verdict until the field is settled, as with a half-typed "Through".
- What it did: "Yes, Fernweh may run it", under a field that reads "Germany × Austria × France". The only sign is that "Clear to run" doesn't name France.

### For the owner to decide

README.md allows each of these, but they could hurt a user. I saw them all. Contracts are for the same right unless it says otherwise.

1. **Three buy-backs give a wrong yes.**
   - Owner sells an exclusive to Agency, Agency grants it back non-exclusively, and Owner later sells Agency the exclusive again. Owner is told yes, and no problem is listed.
   - An exclusive goes from Owner to Agency, to Tokyo and back to Owner, and Tokyo has an older licence from Agency. Tokyo is told yes, and no problem is listed.
   - An exclusive goes from Owner to Agency, back to Owner, to Tokyo and to Agency. "Sold twice" is listed, but Owner is told yes.
2. **The tick overwrites a contract's own later ending.** With #1 Owner to Agency, and #2 Agency to Tokyo already ended from 1 October, end #1 from 1 July with the tick. The list doesn't show that #2 has an ending. Reload, and reinstate both. 1 October is gone, and Tokyo is told yes on 1 November.
3. **One element or territory can't be ended by itself.** In "The Salt Harvest", ending the photographer's #2 from 1 March offers no box, and #3 keeps "Never acquired" for Photographs. That's the clutter that the last ticket set out to remove. Editing Photographs out of #3 changes the past too: Fernweh's yes for 9 January becomes a no. A sale that keeps one of two territories isn't listed either.
4. **Left to sell has no caution for "Rest of…".** A party that bought just Ghana, entered as "Rest of Africa", is offered all of that to sell, under "Anything listed here can be sold". May it run? does warn.
5. **Holdings can say "Exclusive, may pass on" where no exclusive can be passed on.** That's for a party with an exclusive for its own use, and a non-exclusive licence that it may pass on.

One more, which README.md doesn't mention: typing "UK" and Enter in Territories picks Ukraine, and the United Kingdom isn't offered. The chip does say Ukraine.

### Tried, and found right

- 120 random works of two elements, some with circles, against a separate model of README.md's rules: each problem's rights, every card's verdict, the list of what falls, and what the tick saved. None had two contracts from one seller to the same buyer, so unclear orders weren't compared.
- Dates: a leap day, 31 June, a half-typed day and a five-digit year. A map click or leaving "Through" blanks a five-digit year, but a notice says so.
- Another tab deleting or ending a contract while End early is open. Undo and shortcuts inside a dialog, and a double click on a notice's Undo. Full storage, which is reported.
- A downloaded file added twice, edited, cut short, empty and with a byte order mark. Paging, sorting, Sell and the CSV in Left to sell. End early and the fitted diagram at a phone's width.
- Size: with 200 contracts and two elements, the slowest steps were Holdings, at 3 seconds, and typing a date in End early, at 6 seconds for eight keys. With 500 works, a change took 0.2 seconds.

## 9 January 2027, second review, at bd6e437

I drove the built page in Chromium, where the first review didn't look, and found one more bug. The code hasn't changed since that review, so its bug is still open.

### Bug: a mistyped last day is erased with no warning, and the contract is saved with no end

- Input: in the untouched "The Salt Harvest", edit the photographer's #2, which ends on 30 June 2027. To extend it through September, type 09 and 31 in "Last day, if any", so that it reads 09/31/2027. Click Italy on the map, and then Save contract.
- Right answer: there's no 31 September, so the form keeps what was typed and won't save, as it does without the click on the map. Nobody asked for a licence with no end. Fernweh should still be told no for 1 December 2027, and #3 should keep its "Never acquired". SPEC.md says that nobody holds more than reaches them.
- What it did: the click blanked the last day, with no notice, and the form said "The seller can grant all of this, and it clashes with nothing". #2 was saved as "From 1 Jan 2027". After a reload, Problems says **"The chain is sound"**, and May it run? says **"Yes, Fernweh may run it"** for 1 December 2027.
- It's an easy slip. In "The Last Ice Road", changing just the month of #3's 31 December to 06 and clicking Italy gives Fernweh an exclusive with no end.
- It happens in a new contract too, with a half-typed day, and after picking a format or clicking "All but these". The switches, Buyer and First day leave the date alone. A year that's too short or too long is blanked as well, but that does get a notice, which is the case that the first review saw.

### For the owner to decide

1. **The map in Holdings shades rights that are over.** End #3 of "The Last Ice Road" from today, and Fernweh's map still says "Germany: Exclusive". Only the list below it shows that this stopped on 8 January.
2. **Timeline's search misses a country inside a region.** In that sample, "Germany" finds #3 and #8, but not #1, which sells Germany exclusively as part of Europe.
3. **May it run? can drop a mistyped "Through", and answer for one day.** Type 09/31/2027 there in "The Salt Harvest", open a contract and go back. The field is blank and Fernweh is told yes, though it has no photographs after June. A notice does say that the date was invalid.

### Tried, and found right

- 100 random works of two elements, with repeated sales and grants back, against a model that I wrote after reading the claims. 29 had an unclear order. I read the page's words back into rights, and compared "Order unclear", every party's Holdings and Left to sell, and the preview's "loses" and "can no longer run the whole piece".
- About 5,700 random clicks, keys and drags, in two tabs and at a phone's width, with no panic or error.
- Killing the browser after a save, coming back by the Back button after a change elsewhere, and a frozen tab with an open form. Undo after deleting a work, and a double click on Save contract and End contract at five sizes.
- Two changes while storage was full, which were reported, and were kept once there was room. Names with markup, emoji and Arabic, through a reload and a download. Two-digit years, and time zones on either side of the date line.
- Size: with 100 contracts of uneven scope over five elements, no click took much over a second.
