# Rights Chains

A diagram of the contracts that pass an article or a photo essay between publishers. It works out what each party really holds, and finds the territories, languages, formats and days that were sold twice or never acquired. It runs in the browser, with no server, and keeps your works there.

It's written in Stet, whose pages are experimental and have been tried mostly in Chromium.

    stet run --watch    # serves it at http://127.0.0.1:8080
    stet test           # runs the tests, which need Node 22.15 or later and Chromium
    stet prove          # proves the claims

## Limits

"Order unclear" doesn't reach these two buy-backs, so each gives a wrong yes until you end a contract.

- Owner sells an exclusive to Agency, Agency to Tokyo, and Tokyo back to Owner. If Tokyo also has an older licence from Agency for its own use, **Tokyo is told yes with no problem listed,** since the licence counts as a grant back. End that licence.
- Owner buys an exclusive back from Agency and sells it to Tokyo, which sells it to Agency. That's listed as "Sold twice", but **Owner is still told yes.** End Owner's first sale to Agency, and Agency's grant back.

A list offers a name from its first letters, so **"Niger" offers Nigeria,** and Enter picks it. Niger is part of "Rest of Africa". Likewise "CH" offers Chile once Switzerland has been picked. Read the chip that you get.

## Using it

A first visit opens on a sample that has four problems to find. The third sample, "The Salt Harvest", has a writer and a photographer. A browser that has saved works already keeps just those.

- **Draw.** Add parties, and drag from the + on a seller's card to its buyer. The form warns of any problem before you save.
- **Elements…,** in the ⋯ menu, adds, renames, reassigns and removes the parts of a work that have their own owners. In a work of several, the list at the top of the diagram highlights one's contracts.
- **Problems** lists each clash, unclear order and overreach, with its exact rights.
- **Holdings** shows what the party that you click has, and lights the contracts that bring it.
- **May it run?** answers for a title, a market, some days and some elements, and marks every other party's answer on its card.
- **Left to sell** lists what a party could still grant. A row can be sold, and the list downloaded as CSV.
- **End early,** on a contract, shows who would lose what before it's ended. It lists the contracts that fall with it, and one tick ends those too.
- **Timeline** has every contract's term. The ⋯ menu starts a work or downloads them all, Undo takes changes back, and `?` shows the keys.

Tabs share the works. A form warns if another tab changes what it's editing, and a change that would erase another tab's is refused. Undo goes back 200 steps, until the page is reloaded or another tab saves. If what the browser has saved can't be read, the ⋯ menu offers it as a download. A copy of the page from before there were elements can't read what this one saves, and one from before replaced endings were kept drops them when it saves, so reload any tab that has been open since then.

## The rules

A *right* is one territory, language and format on one day. The brief left these open, and this is how the page reads it:

- Every right starts with its element's owner. A term includes its first day and its last.
- A right is exclusive only if every contract on its route is.
- A grant *overreaches* where its seller never acquired the right, may not pass it on, or promised an exclusive that it doesn't have. The rest of the grant stands.
- Two grants to different buyers *clash* if either counts as exclusive. With one seller, that's over all that both promise. With two sellers, it's over what both really deliver, unless one grant is made under the other. The page doesn't decide who wins, so whoever an exclusive shuts out is told that it's disputed.
- A party has a right *under* a grant if it's the buyer, or gets it from a buyer that's free to pass it on (by that grant or another), without the right going back through the seller.
- An exclusive shuts out everyone who doesn't have the right under it. That includes its own seller, unless someone under it grants the right back. A contract that brought the seller the right to sell is no grant back.
- Where a grant has "No exclusive to give", it shuts out fewer: of those, only its seller, and any party that has the right under another of that seller's grants, even one with a second route. It's still "Sold twice" with that seller's other grants. Against another seller's grant, it counts as exclusive only if it shuts that seller out.
- A right that's granted back is for the seller's own use, whatever the grant allows. Selling it to another buyer is "Sold twice", and that buyer is told that it's disputed. To record a buy-back for resale, end or narrow the first contract.
- Contracts have no date of signing, and the page doesn't guess their order. An exclusive is *bought back* if it's granted back to its seller by exclusives all the way, directly or through other parties. If that seller has another contract giving the same buyer the same right, the two are a clash of their own kind, "Order unclear". Neither party may run or sell that right: a yes becomes disputed, and a no stays a no. Ending the superseded contracts settles it.
- Two grants back of one sale aren't unclear. A non-exclusive grant back stands whenever it was signed, so if a later sale has superseded one, **its buyer is told yes until you end it.**
- Ending a contract takes effect from a chosen day, and the grants made under it lose whatever has no other route.
- The map in Holdings is shaded only by rights for today or later, and never shows a standing that the party has only on earlier days. A territory that has only earlier rights is "No longer held". The list below it has every day.
- Territories, languages and formats come from fixed lists. A country with no tile is part of an entry such as "Rest of Africa", and can't be sold by itself.
- If the rights that May it run? clears, or those of a clash in Problems, include a "Rest of…" territory or "Other languages", one sentence names those entries and says to check what the contracts really cover. It changes no verdict. A territory is left out if the rights have its whole region, in each language and format and on each day that they have the territory. So is "Other languages", if they have every language in the same way.
- "The rights come through" may list an extra contract, on a circle of three or more parties. That changes no verdict.
- "Delete this work" asks first, naming the work and how many parties and contracts go with it. Cancel has the focus. The question is withdrawn if another tab changes or deletes that work.

### What's typed

A contract is saved, and a verdict is given, only for exactly what the fields show.

- A day that doesn't exist, is half typed, or has a year outside 1000 to 9999 stays as typed. Until it's corrected, the contract form says which day isn't a date, in place of its check, and won't save. A wholly blank last day means no end.
- While Territories, Languages or Formats holds text that isn't picked, other than spaces, the form quotes it in place of its check, and won't save.
- May it run? keeps such a day or such text too, and gives no verdict, in the panel or on the cards. Leaving that panel, or opening a contract, drops them.
- Those three fields offer an entry only if the text is its code, or matches its name from the start of one of its words, whatever the case and accents. "UK", "USA" and "UAE" also find their countries, ahead of anything else, and offer nothing once that country is picked.

### Contracts that fall

A contract *falls* with one that's ended if it would have delivered something on the chosen day or later, and now delivers nothing from that day on. End early lists those in order of number, however far down the chain they are. If there are any, it offers "Also end the contracts that fall with it". Four things always hold:

- With the tick, exactly the listed contracts and the chosen one are ended, all from the chosen day. Nothing else about any contract changes.
- No answer changes for a day before the chosen one.
- The tick takes no right from anyone, beyond what ending the one contract takes.
- Reinstating each contract that one step ended, once each, leaves the work as it was before that step.

And in detail:

- **A contract that still delivers anything doesn't fall,** whether that's one territory, some later days or one of its elements. So a sale of Text and Photographs stays when only the photographer withdraws, and has a problem for Photographs. Ending it would take the text away too.
- One that hasn't begun can fall, and so can one that was ended from a later day. One that's over by then doesn't. Nor does one that would deliver nothing from that day on anyway, which keeps its problem.
- The box is unticked whenever the dialog opens, and keeps its tick while you try other days. The button and the notice count the chosen contract too.
- The list gives a contract's present ending, if it has one.
- One Undo takes the whole step back. Reinstate acts on one contract, and takes back only its newest ending. It leaves the one that this replaced, however many there have been, and the contract's details say from which day. A double click counts once.
- Replaced endings survive an edit, a reload and a download. A contract that another tab ends while End early is open gets both endings, and stops on the earlier day.

### Elements

A work has one or more *elements*, such as Text and Photographs, and a contract covers one or more of them. Three things always hold:

- Each element gets the answers that it would as a work of its own. Every rule above applies to it separately, from its owner and through the contracts that cover it.
- Nobody is told yes, or offered a sale, for several elements unless each alone allows it in the same territory, language, format and day.
- Works that were saved before there were elements open with every answer as before.

And in detail:

- An element has an owner among the parties, and a name that no other element has, whatever its case. No owner can be removed, and the last element stays.
- A new work, or one from an older save or file, has one element: "Text" for an article, and "Photographs" for a photo essay. Changing the kind later doesn't rename it. A work of one element names it nowhere but under "Elements…".
- A new element is covered by just the contracts that you tick. Removing one deletes the contracts that cover nothing else, so it asks first and counts them. The question is withdrawn if another tab changes that work.
- A new contract starts with the elements that its seller owns or has bought, or else all. "Has bought" goes by the contracts as they're written, even ones that have ended or deliver nothing. The ticks follow the seller until you change one.
- A problem is listed once for its contracts, and says which rights are for which elements. Elements with just the same rights are named together.
- May it run? clears a right only if it's clear for every chosen element. The answer is yes if all that's asked is clear, and "in part" if some is. If none is, it's disputed where the party holds everything asked and has signed none away, and otherwise no. Short of a yes, it names the chosen elements that would get a yes alone.
- Left to sell lists what can be sold for all the chosen elements together, and says "Exclusive or not" only if that's so for each. The contract form's map shades what the seller can pass on for all the ticked ones.
- Those two choices start with every element, and start over when one is added or removed. With none chosen, there's no answer and nothing to sell.
- Ending a contract ends it for all its elements. In a work of several, "can no longer run the whole piece" has exactly what a party could run of every element before, and can't afterward.
- When the whole diagram is fitted to its frame, it's clear of the highlight list, and so are the marks on its cards. One that's too large to fit at the smallest zoom still runs off the edges.
- While an element is highlighted, the diagram lights just its contracts, except while you point at a problem.
- Tidy puts the owners at the top, and leaves no label or card over another. A card takes a column for each label above it, and a row wraps after seven columns, or more in a work of over fifty contracts or so.
- Wherever the cards are, a label covers no card or other label. One that has no room on its wire stands beside it, tied by a dotted line. A wire that would pass under a card goes round it, if there's a clear lane.

## What's proved

The proofs cover any contracts, including ones that go round in a circle. They have three limits:

- They show that the page's answers follow the rules above, and not that those rules suit every deal. **A yes can still be wrong after a buy-back,** in the two cases under Limits, or where a later sale has superseded a non-exclusive grant back.
- They stop at the functions that work out an answer or make a change. Reading the fields, handing over the right work, party and day, and drawing the result are only tested.
- They set no limit on time or memory, and assume that neither runs out.

The files are in site/src/rules. The first two tables are about one element, with its own owner and contracts.

| Holdings, problems and sales | File |
|-|-|
| A party holds a right just if an unbroken route of contracts brings it from the owner, and each but the last allows passing it on. | chain.stet |
| Holdings lists each right that reaches a party under just one heading, and lists no others. A right is the party's to use just if May it run? would say yes. It's marked "may pass on" just if it's left to sell, which may be only non-exclusively. | holdings.stet |
| A territory on the map in Holdings has a standing just if the party has one there today or later, and it's one of those. A dispute on those days is never hidden. Otherwise it's "No longer held" just if there were earlier rights. That today changes at midnight is only tested. | holdings_map.stet |
| Every overreach is found, is listed once, and names exactly the rights that are missing. If a contract has none, its buyer holds all that it promises, though a clash may still dispute that. | overreach.stet |
| Every clash, including an unclear order, is found and listed once. It names two of the work's contracts, and exactly the territories, languages, formats and days that they clash over. | clash.stet |
| What's left to sell is exactly what the seller may pass on, less what a competing grant rules out. The seller may run all of it, and the table offers just those rights. | market.stet, ../sheets/offers.stet |
| The functions that find holdings, problems, answers, what's left to sell and a preview always finish, and never panic. Arranging those into the page's lists is only tested. | lemmas/progress.stet has the reason |

| May it run? | File |
|-|-|
| A right is clear just if the party holds it, no exclusive shuts the party out, and the party is in no unclear order over it. The answer is yes if all that's asked is clear, and "in part" if some is. If none is, it's "disputed" where the party holds it all and has signed none away, and otherwise no. | clearance.stet |
| The reasons name exactly what isn't held, what each exclusive takes, and what an unclear order takes. None is missed. | clearance.stet |
| "The rights come through" lists just two kinds of contract. One is on the way to the party: the right gets to its seller without passing its buyer or the party, and goes on without passing its seller or the owner. The other grants the party back a right that it sold exclusively. | clearance.stet, survey.stet |
| A right is disputed only if Problems lists something about it. | agreement.stet |
| A party isn't told yes if its only contract for a right clashes with an exclusive that reaches its buyer. This holds where that exclusive was its seller's to give, or the party has the right from that seller. | agreement.stet |
| If an exclusive was its seller's to give, and its buyer can't pass the right on, nobody else is told yes. | agreement.stet |
| If a buyer grants an exclusive straight back exclusively, and has a second contract for it from that seller, neither is told yes. This leaves out a seller whose own right comes through that buyer. | agreement.stet |
| Where every exclusive for a right has "No exclusive to give", they stop only their sellers and the parties that those sellers' sales lead to. Anyone else may run what it holds, and sell non-exclusively what it may pass on. | agreement.stet |

| Several elements | File |
|-|-|
| Each element's answers come from its owner and the contracts that cover it, and from no others. | surveys.stet |
| A right is clear for the chosen elements just if it's clear for each, so there's no yes unless each alone gets one. The other answers, and which elements would get a yes alone, are as under Elements above. | joint.stet |
| A right is left to sell for the chosen elements just if it is for each, and exclusively just if that's so for each. The seller may run all of it, for all of them. | ../sheets/offers.stet |
| A problem names a right for an element just if that element by itself has that problem with that right. | problems.stet, findings.stet |

| Ending a contract | File |
|-|-|
| Ending a contract changes that one, and no other. Earlier days are held as before. From the chosen day on, a party still holds a right just if it has a route that doesn't use that contract. | work.stet, ending.stet |
| For each element, the preview names exactly what a party loses, is shut out of, or keeps on weaker terms. That includes all that it could run or sell before, and can't afterward. | ending.stet |
| A right that a party "keeps by another route" reaches it on the same terms, can be run and sold as before, and is under no other heading. | ending.stet |
| "Can no longer run the whole piece" has exactly the rights that the party could run for every element before, and can't afterward. | joint.stet |
| Another contract is listed as falling just if it would have delivered something from the chosen day on, and now delivers nothing from then on for any element. Each is listed once, in order of number. | work_falling.stet |
| The tick ends just the listed contracts and the chosen one, from that day. Any ending that they had is kept as a replaced one, and nothing else in the work changes. | work_falling.stet |
| Reinstate changes one contract. Reinstating each contract that one step ended, once each, leaves the work as it was before that step, with or without the tick. | work.stet, work_falling.stet |
| With the tick, what each party holds, may run, has signed away and may sell is unchanged for earlier days. On every day, it's the same as without the tick. | falling.stet, same_answers.stet |

| Changing a work | File |
|-|-|
| A work has at least one element. Each element's owner, and both parties to each contract, are among its parties. A contract covers one or more of its elements, and no others. No two contracts have one number, no two parties one id, and no two elements one id or name. | work.stet |
| A contract that's made from the form has the parties, elements, terms, days and picked territories, languages and formats that it was given. None is made while a day is marked as mistyped, or a list as holding text that isn't picked. Until elements are chosen, they're those that the seller owns or has bought, or else all. | ../forms/contract_draft.stet, ../forms/scope_draft.stet |
| Saving or deleting a contract or a party leaves the others as they were, except that a party's contracts go with it. A new contract never gets a number that's in use, and editing one keeps all its endings. | work.stet, ../forms/contract_draft.stet |
| A new element is covered by just the contracts that were named. Renaming or reassigning one changes nothing else. Removing one deletes just the contracts that cover nothing else, and no other element loses a contract. | work_elements.stet |
| Once a work from before there were elements has been read, it keeps its parties and contracts. They all cover one element, which the old owner owns. | work_format.stet |
| Adding a work leaves the others as they were. It's only left out if there's one that differs in nothing but its id and title. | work.stet |
| The functions that delete a work and remove an element are only called after a yes to a question. That it's the right question is only tested. | ../app.stet |

## What's checked as it runs

- A file, or what the browser has saved, is refused if a work repeats an id or a contract's number, or an element's name, or names a party or an element that it doesn't list, or has a contract for no element, or one with a replaced ending and no present one. So is one in which two works have one id, and a file with a field that the page doesn't know.
- A change is saved only over the works that it was made from. A browser has no lock for this, so two tabs that save within a few milliseconds may still lose one change.

## What's only tested

- What it means for one contract to cover a right and to meet some terms. The proofs share those few lines with the code, so generated works are also compared with a plain search that doesn't.
- That when an exclusive changes hands up to five times among four parties, a problem is listed or its last buyer alone is told yes. That includes one older licence, from a seller that gets the exclusive back. Unclear orders are also compared with a plain model.
- That a party with no line of contracts from the seller of a false exclusive is told just what it would be if that grant were non-exclusive, whatever other exclusives there are.
- That each element's problems, and the answers for several, are those of separate works of one element. The proof says which contracts an element's answers come from, and these tests build the separate works. They also check that two contracts aren't listed as two problems, one each way round.
- That Holdings, the reasons for an answer and the preview of an ending put each element's rights under the right heading and name.
- That files and saves from before there were elements, or replaced endings, are read as they were, and that replaced endings survive a save.
- Which two contracts May it run? names for an unclear order, and the sentence about "Rest of…" and "Other languages".
- That the question before a deletion names the work that goes, that the one before removing an element counts its contracts, and that Cancel has the focus.
- That a right is listed for sale just when selling it to a new buyer would raise no problem.
- That in a work with no problems, somebody may run each right, and anyone who shares an exclusive is above or below its buyer. Also that a contract which delivers nothing changes nobody's answer. The panels are compared in every work of up to three contracts for one right among four parties, and in larger random ones.
- That "The rights come through" has every contract that a plain search finds on a route that meets no party twice. Apart from grants back it has no others, except that it may list one on a circle of three or more parties that hangs off such a route.
- That ending the contracts that fall leaves the problems for earlier days as they were, and that End early's box, list, count and Undo do as described. What falls is also compared with a plain search.
- That the lines of one list of rights don't overlap.
- What Territories, Languages and Formats offer, which is compared with a plain model for every piece of every name and code.
- That the contract form keeps what's typed, tells a mistyped day from a blank one, notices text that isn't picked, and saves what its fields show.
- That May it run? answers for the days in its fields, that it gives no verdict beside text that isn't picked, and that a work which is added twice is kept once.
- That the works are saved in the area that Stet keeps through a crash. Killing the browser was only tried by hand.
- Which problems the contract form warns of, and that the preview of an ending goes through every party.
- Putting rights into words, the file format, the layout, and all that the page draws and does. Page tests read back its lists, maps and timelines, and try interrupted drags, two tabs, a phone and a hundred contracts. That nothing overlaps after Tidy is tried on generated works, and measured in a browser for twenty buyers and for three contracts between two parties.

## The code

In site/src, rules/ has no vars or views, and rules/lemmas/ has the longer proofs. state/ has what's saved and what's derived from it, and diagram/, panels/, sheets/, forms/ and parts/ draw it.

It uses Stet's look, data_table, panes, gestures, undo, uploads, icons, dialog, toasts, tabs, menus, tooltips, shortcuts and MultiSelect. Of extra/zoomable it has only the buttons, since its frame is for a picture with edges and the diagram has none. The rights in the side panel are short lists in sentences, and not tables, and so are the lists of elements and of contracts that fall. Elements are chosen by checkboxes and not by MultiSelect, since there are only a few, and one that's left out should stay in view.
