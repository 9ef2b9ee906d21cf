# Rights Chains

Rights Chains is for a rights manager who passes articles and photo essays between publishers. You draw the parties and the contracts between them. The page works out what each party really holds, and finds the territories, languages, formats and days that were sold twice or never acquired. It runs in the browser, with no server, and keeps your works there.

To start it, run the first of these commands, and open http://127.0.0.1:8080.

    stet run --watch    # serves the page
    stet test           # runs the tests, which need Node 22.15 or later and Chromium
    stet prove          # proves the claims

## Using it

A first visit opens on "The Last Ice Road", one of three samples. Their contracts begin in the year of that visit, which is "this year" below.

1. **Find what was sold twice.** Problems, beside the diagram, lists four problems, and the first is "Sold twice". Meridian Media promised Austria and Switzerland to Fernweh alone in contract #3, and also sold them to Alpenblick in #4. The two share German, in print, from 1 October to 31 December this year.
2. **Ask whether a title may run the piece.** Open May it run?, which asks about Fernweh in its own market. Set "On" to 1 June this year, and it says "Yes, Fernweh may run it." Set it to 1 November, and it says "Only in part.", since print in Austria and Switzerland is then "Exclusive to Alpenblick, under #4". Every other party's answer is marked on its card.
3. **See what's left to sell.** Open Left to sell, which starts with Meridian Media as the seller. Choose German and Print, and click Austria (AT) on the map. One row is left, which can be sold "Exclusive or not" from 1 April next year to 31 December of the year after. Sell turns a row into a contract, and Download CSV saves the list.

To enter a work of your own, choose "New work…" in the ⋯ menu. Add its parties, and drag from the + on a seller's card to its buyer. The form warns of any problem before you save. If the text and the photographs have different owners, as in the sample "The Salt Harvest", add them under "Elements…" in the same menu.

Click a party to see its Holdings, and the diagram lights the contracts that bring them. Click a contract to edit it, or to end it early once you've seen who would lose what. Timeline shows every contract's term, Undo takes changes back, the ⋯ menu downloads all your works, and `?` shows the keys.

## The rules

A *right* is one territory, language and format on one day. A work has one or more *elements*, such as Text and Photographs, and a contract covers one or more of them.

### What must always hold

- Every right starts with its element's owner. Nobody holds more than reaches them through contracts that allow passing it on.
- A clash names exactly the territories, languages, formats and days that are shared.
- Each element gets the answers that it would as a work of its own. Nobody is told yes, or offered a sale, for several elements unless each alone allows that very right.
- Ending a contract removes only the rights that have no other route, and changes no answer for an earlier day.
- Ending the contracts that fall with one ends exactly those that were listed and the chosen one, all from the chosen day, and changes nothing else. It takes no right from anyone beyond what ending the one contract takes.
- Reinstating each contract that one step ended, once each, leaves the work as it was before that step.
- A contract is saved, and a verdict is given, only for exactly what the fields show.
- A work that was saved before there were elements opens with every answer as before.

### Holdings and exclusives

- A term includes its first day and its last.
- A right is exclusive only if every contract on its route is.
- A party has a right *under* a grant if it's the buyer, or gets the right from a buyer that's free to pass it on (by that grant or another), without the right going back through the seller.
- An exclusive shuts out everyone who doesn't have the right under it. That includes its own seller, unless someone under it grants the right back. A contract that brought the seller the right to sell is no grant back.
- An exclusive that its seller never had shuts out fewer of those parties. It binds only its seller, and any party that has the right under another of that seller's grants, even one with a second route.
- Holdings lists every day, but its map is shaded only by rights for today or later. A territory that has only earlier rights is "No longer held".

### Problems

- A grant *overreaches* where its seller doesn't hold the right ("Never acquired"), may not pass it on ("Can't be passed on"), or promised an exclusive that it doesn't have ("No exclusive to give"). The rest of the grant stands.
- Two grants to different buyers *clash* if either counts as exclusive. With one seller, they're "Sold twice" over all that both promise, even if the seller had no exclusive to give. With two sellers, they're "Rival grants" over what both really deliver, unless one is made under the other. There, an exclusive that its seller never had counts only if it shuts the other seller out.
- The page doesn't decide who wins a clash, so whoever an exclusive shuts out is told that the right is disputed.
- A problem is listed once for its contracts, and says which rights are for which elements. Elements with just the same rights are named together.
- Problems lists one seller's clashes first, then the rival grants, and then the overreaches. The contract form's check lists all its clashes in the order of their contracts, and then the overreaches.

### Buy-backs

- A right that's granted back is for the seller's own use, whatever the grant allows. Selling it to another buyer is "Sold twice", and that buyer is told that it's disputed. To record a buy-back for resale, end or narrow the first contract.
- An exclusive is *bought back* if it's granted back to its seller by exclusives all the way, directly or through other parties. Contracts have no date of signing, and the page doesn't guess their order. So if that seller has another contract giving the same buyer the same right, the two are a clash called "Order unclear". Two grants back of one sale aren't unclear.
- Neither party to an unclear order may run or sell that right, so a yes becomes disputed, and a no stays a no. Ending the superseded contracts settles it.

### May it run? and Left to sell

- A right is *clear* for a party that holds it, isn't shut out by an exclusive, and is in no unclear order over it. That has to be so for every chosen element.
- The answer is yes if all that's asked is clear, and "in part" if some is. If none is, it's disputed where the party holds everything asked and has signed none away, and otherwise no. Short of a yes, it names the chosen elements that would get a yes alone.
- Left to sell lists what can be sold for all the chosen elements together, and says "Exclusive or not" only if that's so for each.
- Each of the two has its own choice of elements. It starts with all of them, and starts over when one is added or removed. With none chosen, there's no answer and nothing to sell.
- If the rights that May it run? clears, or those of a clash in Problems, include a "Rest of…" territory or "Other languages", one sentence names those entries and says to check what the contracts really cover. It leaves out a territory if the rights have its whole region, in each language and format and on each day that they have the territory. It leaves out "Other languages" if they have every language in the same way.

### Ending a contract

- A contract is ended from a chosen day, for all its elements. In a work of several, "can no longer run the whole piece" has exactly what a party could run of every element before, and can't afterward.
- Another contract *falls* with it if it would have delivered something on that day or later, and now delivers nothing from that day on. So one that hasn't begun can fall, and so can one that was ended from a later day. One that's over by then doesn't, and nor does one that would deliver nothing anyway, which keeps its problem.
- A contract that still delivers anything doesn't fall, whether that's one territory, some later days or one element. So a sale of Text and Photographs stays when only the photographer withdraws, and has a problem for Photographs.
- End early lists the contracts that fall in order of number, however far down the chain they are, and gives any present ending of each. If there are any, it offers "Also end the contracts that fall with it". That box is unticked whenever the dialog opens, and keeps its tick while you try other days. The button and the notice count the chosen contract too.
- One Undo takes the whole step back. Reinstate acts on one contract and takes back only its newest ending, even on a double click. That leaves the ending that it replaced, however many there have been, and the contract's details say from which day.
- Replaced endings survive an edit, a reload and a download. A contract that another tab ends while End early is open gets both endings, and stops on the earlier day.

### Elements

- An element has an owner among the parties, and a name that no other element has, whatever its case. No owner can be removed, and the last element stays.
- A new work, or one that was saved before there were elements, has one: "Text" for an article, and "Photographs" for a photo essay. Changing the kind later doesn't rename it. A work of one element names it only under "Elements…".
- A new element is covered by just the contracts that you tick. Removing one deletes the contracts that cover nothing else.
- A new contract starts with the elements that its seller owns or has bought, or else with all. "Has bought" goes by the contracts as they're written, even ones that have ended or deliver nothing. The ticks follow the seller until you change one, and the form's map shades what the seller can pass on for all the ticked elements.

### What's typed

- A day that doesn't exist, is half typed, or has a year outside 1000 to 9999 stays as typed. So does text in Territories, Languages or Formats that isn't picked, other than spaces. Until those are mended, the contract form names each in place of its check and won't save, and May it run? gives no verdict, in the panel or on the cards.
- May it run? drops such a day or such text if you leave that panel or open a contract.
- A wholly blank last day means that a contract has no end.
- The three lists offer an entry only if the text is its code, or matches its name from the start of one of its words, whatever the case and accents. "UK", "USA" and "UAE" also find their countries, ahead of anything else, and offer nothing once that country is picked.

### The diagram

- In a work of several elements, the list at the top highlights one. The diagram then lights just its contracts, except while you point at a problem. A fitted diagram is clear of that list, and so are the marks on its cards.
- Tidy puts the owners at the top, and leaves no card over another. A card takes a column for each label above it, and a row wraps after seven columns, or more in a work of over fifty contracts or so.
- Wherever the cards are, a label covers no card or other label. One that has no room on its wire stands beside it, tied by a dotted line. A wire that would pass under a card goes round it, if there's a clear lane.

### Saving and deleting

- A browser that has saved works keeps just those, and gets no samples. If they can't be read, the ⋯ menu offers them as a download.
- Tabs share the works. A form warns if another tab changes what it's editing, and a change that would erase another tab's is refused.
- Deleting a work or removing an element asks first, with the focus on Cancel. The question names what will go, and counts its contracts and a work's parties. It's withdrawn if another tab changes or deletes that work.

## Limits

**Three kinds of buy-back give a wrong yes** until you end a contract, since "Order unclear" doesn't reach them.

- A non-exclusive grant back stands whenever it was signed. If a later sale has superseded it, its buyer is still told yes. End that grant.
- Owner sells an exclusive to Agency, Agency to Tokyo, and Tokyo back to Owner. If Tokyo also has an older licence from Agency for its own use, that counts as a grant back, so Tokyo is told yes and no problem is listed. End that licence.
- Owner buys an exclusive back from Agency and sells it to Tokyo, which sells it to Agency. That's listed as "Sold twice", but Owner is still told yes. End Owner's first sale to Agency, and Agency's grant back.

**Territories, languages and formats come from fixed lists.**

- A country with no tile is part of an entry such as "Rest of Africa", and can't be sold by itself. Left to sell has no caution for such an entry.
- A list offers a name from its first letters, so "Niger" offers Nigeria, and Enter picks it, although Niger is part of "Rest of Africa". Likewise "CH" offers Chile once Switzerland has been picked. Read the chip that you get.
- Timeline's search for "Germany" misses a contract for Europe.

**Some of what's shown can mislead.**

- Holdings says "Exclusive, may pass on" for an own-use exclusive beside a non-exclusive licence that may be passed on. Left to sell has the right basis.
- Left to sell takes a mistyped "From" as today.
- The contract form's map shades by the seller's rights on any day, even past ones.
- "The rights come through" may list an extra contract, on a circle of three or more parties. The verdict is still right.
- A diagram that's too large to fit at the smallest zoom runs off the edges.

**The works are only in your browser.**

- A browser has no lock on what's saved, so two tabs that save within a few milliseconds may lose one change.
- Undo goes back 200 steps, until the page is reloaded or another tab saves.
- Reload any tab that has an old copy of the page. One from before there were elements can't read what this one saves, and one from before replaced endings were kept drops them when it saves.
- The page is written in Stet, whose pages are experimental and have been tried mostly in Chromium.

## What's proved

The proofs cover any contracts, including ones that go round in a circle. They show that the answers follow the rules above, and not that those rules suit every deal, so the wrong answers under Limits remain. They stop at the functions that work out an answer or make a change, and assume that neither time nor memory runs out. The names in brackets are modules in site/src, and are in rules/ if no folder is given. A *real* exclusive is one that was its seller's to give.

- **Holdings** (chain, holdings, holdings_map). A party holds a right just if a route of contracts brings it from the owner, and each but the last allows passing it on. Each such right is under one heading. It's the party's to use just if it's clear, and "may pass on" just if it's left to sell. The map follows its rule, and never hides a dispute for today or later.
- **Problems** (overreach, clash, problems). Every overreach, clash and unclear order of an element is found once, and names exactly its rights. If a contract doesn't overreach, its buyer holds all that it promises.
- **May it run?** (clearance, joint). What's clear, the answer, and which elements would get a yes alone are as the rules say. The reasons name exactly what isn't held, and what each exclusive or unclear order takes. "The rights come through" lists only contracts that are on the way to the party, and grants back to it.
- **No harmful yes** (agreement). A right is disputed only if Problems lists something about it.
  - If a real exclusive's buyer can't pass the right on, nobody else is told yes.
  - A party isn't told yes if its only contract for a right clashes with an exclusive that reaches its buyer, and either that exclusive is real or the party has the right from its seller.
  - If a buyer grants an exclusive straight back exclusively, and has a second contract for it from that seller, neither is told yes. This leaves out a seller whose own right comes through that buyer.
  - Where no exclusive for a right is real, they stop only their sellers and the parties that those sellers' sales lead to.
- **Left to sell** (market, sheets/offers). It offers exactly what the seller may pass on for every chosen element, less what a competing grant rules out, and exclusively just if that's so for each. The seller may run all of it.
- **Ending a contract** (rules/ending, joint). The three rules about ending and reinstating that must always hold are proved, for what each party holds, may run and may sell. Just the contracts that fall are listed, in order. For each element, the preview names exactly what a party loses, is shut out of, or keeps on weaker terms, and what it "keeps by another route" is unharmed. "Can no longer run the whole piece" is exact.
- **Elements** (element_survey, work_elements, work_format). Each element's answers come from just its owner and the contracts that cover it. Adding, changing or removing one does just what the rules say. A work from before there were elements keeps its parties and contracts once it has been read.
- **Changing a work** (work, work_library). A work always has an element, names only parties and elements that it lists, has no contract for no element, and repeats no id, number or element's name. Saving or deleting a contract or a party leaves the others as they were, except that a party's contracts go with it. Adding a work replaces none, and it's only left out if another differs in nothing but its id and title.
- **The contract form** (forms/contract_draft, forms/scope_draft). A contract has just what its draft was given, keeps its endings through an edit, and never takes a number that's in use. A draft makes none just if it has something to mend, such as a day that's marked as mistyped or text that isn't picked.
- **Asking first** (./app). A work is deleted, or an element removed, only after a yes to some question.
- **Finishing** (rules/lemmas/progress). The functions that find holdings, problems, answers, what's left to sell and what one party would lose always finish, and never panic.

Two rules are only checked as the page runs. A change is saved only over the works that it was made from. A file or a save is refused if it breaks the first sentence under "Changing a work", has a replaced ending with no present one, or has two works with one id, and so is a file with a field that the page doesn't know.

## What's only tested

Generated works are compared with plain models of a route, an unclear order, what falls, and each element as a separate work. The model of a route matters most, since the proofs share with the code what it means for a contract to cover a right and to meet some terms. Generated works also test these things:

- When an exclusive changes hands up to five times among four parties, a problem is listed or its last buyer alone is told yes.
- In a work with no problems, somebody may run each right, and anyone who shares an exclusive is above or below its buyer.
- A contract that delivers nothing changes nobody's answer. An exclusive that its seller never had counts as non-exclusive for any party that no line of contracts leads to from that seller.
- A right is left to sell just when selling it to a new buyer would raise no problem.
- "The rights come through" misses no contract on a route that meets no party twice.
- Ending the contracts that fall leaves the problems for earlier days as they were.
- The lines in a list of rights don't overlap, and nor do the cards and labels after Tidy.

Everything between the proved functions and the screen is only tested too. The page tests try the example above in several years, two tabs, a phone and a hundred contracts.

- They check that the forms keep what's typed, notice a mistyped day or text that isn't picked, offer the right names, give the right advice, and save or answer for what they show.
- They check that each problem, reason and loss has the right heading, words, elements and place, and that the preview goes through every party.
- They check End early's box and count, Undo, the questions before a deletion, the cautions, and that today changes at midnight.
- They check that older files and saves are read as they were, and that replaced endings survive a save. Killing the browser after a save was only tried by hand.

## The code

In site/src, rules/ has no vars or views, and rules/lemmas/ has the longer proofs. state/ has what's saved and what's derived from it, and diagram/, panels/, sheets/, forms/ and parts/ draw it. Each test file is beside its subject, and kit/ has the works and the steps that the page tests share.

The page uses Stet's look, data_table, panes, gestures, undo, uploads, icons, dialog, toasts, tabs, menus, tooltips, shortcuts and MultiSelect. Of extra/zoomable it has only the buttons, since that frame is for a picture with edges and the diagram has none. The rights, the elements and the contracts that fall are short lists in sentences, so they aren't tables. Elements are chosen by checkboxes and not by MultiSelect, since there are only a few, and one that's left out should stay in view.
