# Notes

## Open questions for the owner
- **Should a disabled payer still be shown as "Asked again"?** The ticket says to show nobody so "while they can't answer", and that's taken to mean once the change's day has passed. Only managers may know who is disabled, so such a payer is still shown as asked again, and managers are told beside it that they can't answer.

## Rules that must always hold

### Money
1. The shares of a change add up to its cost exactly, with the charter fee if there is one.
2. A change is ordered only when all of its payers have agreed.
3. Nobody is charged more than they approved, whatever happens to another change on the same boat. A charter fee that they haven't approved needs their agreement again.
4. Only a payer answers. Nobody can answer for someone else, not even a manager, and only an edit clears an answer, except that putting a change on a shared charter clears its refusals.
5. An approval is for the thing that was described, and the share that was shown. It never carries over to something else. So nobody is charged for something whose days have changed since they approved it, apart from edits that an earlier release saved.
6. An order isn't altered. It can only be taken back whole, which takes it off every bill.
7. A bill is the sum of that person's shares of the changes that are ordered, so a wedding's bills total its orders.

### Boats
8. Nothing is ordered onto a sailing whose orders have closed, that doesn't carry it, or that arrives at the wrong time.
9. No charter is ordered while a listed sailing could bring the change, or more than 30 days before the change is needed.
10. No order is left on a sailing that has been canceled or can no longer bring it.
11. A shared charter's parts total one fee exactly, and either all of its changes are on order or none is.

### People
12. Only a manager changes the sailings, the charter fee, the shared charters, the weddings, their families and their changes, and only a manager places an order.
13. Everyone who is asked to pay for a change belongs to that wedding.
14. A change and its history are never erased. Each action on a change adds a line, which says who did what. No later edit or renaming hides that, apart from the names in lines that an earlier release saved.
15. Adding or inviting someone never gives access to an account of another name, or renames one.
16. An out-of-date form never silently undoes another manager's decision, or erases a refusal.

| | Sees | Does |
|-|-|-|
| A visitor | The sign-in form | Nothing. Everyone is invited by a manager |
| A relative | Who is in their wedding, the changes that they're asked to pay for, and their own bill | Approves or declines their own shares |
| The couple | Every change, shared charter and bill of their own wedding | The same, if they're among the payers |
| A manager | Every wedding, the timetable, people's email addresses, and who is disabled or only invited | All of rule 12, and invites and disables guests |
| An admin | The same | The same, and gives out roles |

### Moving a wedding
17. A change that moves with its wedding goes by exactly as many days, and only once, even if the save is sent twice.
18. A refused save moves nothing, and no save moves another wedding's changes.

## Other rules that a user would notice
- Amounts are Fiji dollars, up to 1,000,000 for a cost or a fee. The charter fee starts at 850.
- Dates and deadlines are in Fiji time, taken as UTC+12 all year. Orders close at the deadline itself. On pages and in mail, a date outside the current year in Fiji has its year.
- A cost is split by parts, such as 2 : 1 : 1, and a charter fee by the same parts. Odd cents go to those who lost most by rounding, and then to whoever is listed first.
- A sailing is in time if it arrives on or before the day that a change is needed. A change that won't keep can also have a first day.
- The last sailing is the one that arrives latest, of those that still take orders, carry that kind of cargo and arrive in time. Of two on the same day, it's the one whose orders close later.
- A charter needs no notice. One can be ordered until midnight on the day that the change is needed.
- A late change pays all of the resort's one fee, unless a manager puts it on a shared charter.
- A charter that's ordered stands with its fee, even if a sailing is listed later, or an earlier release ordered it more than 30 days ahead. The manager can take the order back, and it's then planned again.
- If a boat is missed after the order was placed, the manager takes the order back or cancels the sailing. The charges leave the bills, and the change is planned again. The app knows nothing of what a supplier may charge for that.
- A change that's waiting for a sailing can be answered, for its cost alone, but not ordered. A refusal still shows as declined. The page and the mail say that there's no boat yet, and the day that its fee would start. Approvals stand when a sailing is listed or canceled meanwhile, and whoever hasn't answered is mailed again.
- Until a change is ordered, its sailing and its fee follow the timetable and the clock. So a change that everyone approved, but nobody ordered before the deadline, needs their agreement again.
- A payer may change their answer until the change is ordered. After 50 answers to one change, they can still take back an approval, and answer when they're asked, as they are after an edit that clears their refusal. They can turn a refusal into an approval once 24 hours have passed since their last answer to it, and are told when that is, rounded up to the minute. They can't give the same answer again, even with a new reason.
- An answer or an order that's held up on the way is refused if that payer has answered since, or the change has been ordered since, even if that was then undone.
- An approval stands while neither its part of the cost nor its part of the fee goes up. Editing a change's title, notes, kind of cargo or day needed clears every answer, and so does adding, changing or removing its first day. The form says so before it's saved. Any other edit clears only the refusals, and the answers of those who no longer pay.
- If a fee that someone approved goes away and then comes back, their approval still covers it, so they aren't asked a second time.
- A change may be needed after the wedding. The form, the change's page and the request to answer, on the first screen and by mail, then say how many days after.
- Once the day that it's needed has passed, a change can't be answered or ordered until a manager moves that day. A payer whose approval no longer covers their share is then shown as "Too late to ask", and not as asked again.
- Before an order is taken back, the manager is warned if the day that it was needed has passed, or for a shared charter the boat's day, and that it can't be ordered again until that's moved. If midnight makes that so while the question is open, they're asked afresh.
- A save from a change's form or a shared charter's is stopped if it would clear a refusal that was given after the form was opened, or put on board a change that has been taken off a shared charter since. It says which, and the next press goes through. A wedding's form isn't stopped for a refusal, since it says that a move clears every answer.
- A withdrawn change can't be brought back.
- A sailing can't be edited so that it fails an order that's on it. Nor can it be added on, or moved to, a day that has passed, or be canceled after the day that it arrives.
- Within five minutes, a payer is mailed when their answer is needed, and the managers when a change is ready or declined. Whoever hasn't acted is mailed again a day before the deadline, and once more whenever that last day's deadline moves.
- Reminders hold up no save for more than a second, however many changes are open or past their days.
- The top of the order desk gives the earliest deadline that's still to come, a sailing's or any charter's, and how many changes have it. A sailing wins a tie. A change that's waiting for a sailing has none yet.
- The order desk and an open change's page tell managers, and nobody else, when a payer whose approval is missing is disabled or hasn't accepted their invitation. That includes one who declined, or is asked again. An approval that was given before someone was disabled still counts.
- Where a card says who is awaited or has declined, it calls its reader "you".
- Adding someone to a wedding, or inviting them, is refused if the address has an account of another name, and the refusal says whose it is. Capitals and outer spaces don't count, but accents do. A refusal changes nothing and mails nobody.
- An invitation lasts a week. Adding a guest to a wedding before they've accepted mails a new link, and ends the old one.
- Someone can't be removed from a wedding while they have a share of a change that isn't withdrawn.
- Relatives see what the others pay only on a change that they share. The couple see every share and bill of their wedding.
- Payments aren't recorded. A bill lists what has been charged, and is settled outside the app.
- Everyone who may see a change may read its whole history, with earlier amounts, earlier payers and reasons for declining.
- A line of history has everyone's name as it was then, with today's added if it differs, as in "Sue, now Susana, approved". An entry's line gives the title, notes, cargo, both days, cost, payers and parts. An edit's line gives each of those that changed, old and new, and no others. A line that an earlier release saved has only today's name, and at most a title and a cost.

### Moving a wedding's changes
- Once a wedding's day is altered, its form has a box, "Move its changes too", if there's a change to move. It starts ticked, and says how many will move and by how many days. Unticked, only the wedding moves, and nobody is asked again.
- Ticked, every change that's neither ordered nor withdrawn moves, even one whose day has passed. Its day needed and any first day move, and nothing else that was entered. The form names the ordered changes, which keep their days, their boats and their charges.
- A move is an edit of each change, under the manager's name. So it clears every answer, as the form says, its line of history gives the old and new days, and the change is planned again.
- A shared charter keeps its day. Once all the changes have moved, any that no longer suits it drops off.
- The save is refused if a change would then be needed on a day that has passed in Fiji, or have a day outside the years 0 to 9999. The refusal names the earliest entered of those.
- It's refused if someone else has moved the wedding since the form was opened. The manager can then check it and save again, which counts the days from where the wedding now is. So if both chose the same day, nothing more moves.
- A save from a page that's out of date, or that's held up on the way, is refused if the changes to move are no longer the ones that the page had, or one has been edited or moved since, even if that was then undone. That includes a form that had no box, if there's now a change to move. A box that was unticked, or new names alone, still save.

### Shared charters
- A manager makes one from two or more open changes of one wedding. Each has to need a charter, be in time and be on no other shared one. The boat's day is today or later, no later than any day needed, and no earlier than any first day. The form suggests the latest such day, and previews everyone's shares. A refusal names the change at fault.
- Until it's ordered, a manager can add changes, take them off, move its day or break it up. They can do so after the boat's day has passed too, but can't move it to a day that has.
- One fee is divided among the changes in proportion to their costs, or equally if all cost nothing. Odd cents go to those that lost most by rounding, and then to the earliest entered. A change's part is split among its payers as a whole fee is. Until it's ordered, the parts follow the costs, the resort's fee and what's on board.
- Approvals stand or are asked for again by the usual rule. Putting a change on clears its own refusals, and no other change's. Taking it off clears nothing, and moving the boat's day asks nobody again.
- Before ordering, a change drops off when it's withdrawn, when a sailing can bring it, or when an edit puts it more than 30 days ahead or leaves the boat's day outside its days. It's then planned alone, and doesn't return by itself. With fewer than two changes left, the shared charter ends.
- A manager orders all of its changes in one step, at the figures and the day that they saw, once every payer of each has agreed. None can be ordered alone, and none is called ready before all are.
- Its deadline is the midnight that ends the boat's day, and the last call by mail comes a day before that. After it, payers can still answer, but it can't be ordered until a manager moves the day.
- Once it's ordered it can't be altered, only taken back whole. That leaves the changes together with their approvals, except that one drops off if a sailing that was listed meanwhile can bring it.
- The order desk shows a shared charter as one item, with its changes and whoever holds it up. It offers to share a boat among a wedding's late changes whose days overlap, or to add them to a shared charter that isn't ordered, and says how much that would save.
- An offer's form keeps the offer that it was opened with. "Add to the charter" adds just those changes to whatever is on board by then, and doesn't move a day that another manager has moved meanwhile.
- The timetable lists each shared charter on its day, with its wedding, its load and whether it's ordered. A charter that's ordered for one change is listed on the day that it's needed.
- The couple see all of it. A relative's page and mail give the boat's day, the whole fee and their own change's part. Once that change's payers have all agreed, the page says if it's waiting for others. They're sent nothing else about changes that they don't pay for, though they can work out what the rest cost in all.
- A change's history says when it joined or left and who caused that, when the boat's day moved, and its part when it was ordered. Leaving has a line of its own, after that of the edit, the withdrawal or the taking back that caused it. No line names another change.
