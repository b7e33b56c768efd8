# Notes

A change is *open* until it's ordered or withdrawn, and *in time* until the day that it's needed has passed.

## Rules that must always hold

### Money
1. The shares of a change add up to its cost exactly, with the charter fee if there is one.
2. A change is ordered only when all of its payers have agreed.
3. Nobody is charged more than they approved, whatever happens to another change on the same boat. A charter fee that they haven't approved needs their agreement again.
4. An order isn't altered. It can only be taken back whole, which takes it off every bill. A withdrawal is final.
5. A bill is the sum of that person's shares of the changes that are ordered, so a wedding's bills total its orders.

### Answers
6. Only a payer answers, and only while the change is open and in time. Nobody can answer for someone else, not even a manager.
7. An approval is for the thing that was described and the share that was shown, and never carries over to something else. So nobody is charged for something whose days have changed since they approved it, apart from edits that an earlier release saved. Just these clear an answer:
   - An edit to the title, the notes, the kind of cargo or either day clears every answer. Adding or removing a first day counts, and so does moving with the wedding.
   - Any other edit clears the refusals, and the answers of those who no longer pay.
   - Putting a change on a shared charter clears its own refusals.

### Boats
8. Nothing is ordered onto a sailing whose orders have closed, that doesn't carry it, or that arrives at the wrong time.
9. No charter is ordered while a listed sailing could bring the change, more than 30 days before the change is needed, or after the boat's day. That's a shared charter's own day, or else the day that the change is needed.
10. No order is left on a sailing that has been canceled or can no longer bring it. So canceling a sailing takes back its orders, and an edit that would fail one is refused.

### Shared charters
11. A shared charter has two or more changes of one wedding, and a day that's no later than any day needed and no earlier than any first day.
12. Its parts total one fee exactly, and either all of its changes are on order or none is.

### People
13. Only a manager changes the sailings, the charter fee, the shared charters, the weddings, their families and their changes, and only a manager places an order.
14. Everyone who is asked to pay for a change belongs to that wedding. So nobody is removed while they have a share of a change that isn't withdrawn.
15. Adding or inviting someone never gives access to an account of another name, or renames one. The refusal says whose address it is, changes nothing and mails nobody. Capitals and outer spaces in a name don't count, but accents do.

| | Sees | Does |
|-|-|-|
| A visitor | The sign-in form | Nothing. Everyone is invited by a manager |
| A relative | Who is in their wedding, the changes that they're asked to pay for, with everyone's shares of those, and their own bill | Approves or declines their own shares |
| The couple | Every change, shared charter and bill of their own wedding | The same, if they're among the payers |
| A manager | Every wedding, the timetable, people's email addresses, and who is disabled or only invited | All of rule 13, and invites and disables guests |
| An admin | The same | The same, and gives out roles |

### History
16. A change and its history are never erased. Each action on a change adds a line, which says who did what. No later edit or renaming hides that, apart from the names in lines that an earlier release saved.

### Out-of-date saves
17. An out-of-date form never silently undoes another manager's decision, or erases a refusal. Each of these is refused if it comes from an old page or is held up on the way, even if what happened meanwhile has been undone:
    - An answer or an order, if that payer has answered since, or the change has been ordered since.
    - A wedding's move, if the changes to move are no longer the ones that the page had, or one has been edited or moved since. A form that had no box to tick counts, but not one whose box was unticked, or that has only new names.

    And each of these is refused once, with the reason, after which the manager can save again:
    - A change's form or a shared charter's, if it would clear a refusal that was given after it was opened, or put on board a change that has been taken off a shared charter since. A wedding's form says that a move clears every answer, and so isn't stopped for a refusal.
    - A wedding's move, if someone else has moved the wedding since the form was opened. The next save counts the days from where the wedding now is, so if both chose the same day, nothing more moves.

### Moving a wedding
18. A change that moves with its wedding goes by exactly as many days, and only once, even if the save is sent twice.
19. A refused save moves nothing, and no save moves another wedding's changes.

## Other rules that a user would notice

### Amounts and dates
- Amounts are Fiji dollars, up to 1,000,000 for a cost or a fee.
- A cost is split by parts, such as 2 : 1 : 1, and a charter fee by the same parts. Odd cents go to those who lost most by rounding, and then to whoever is listed first.
- Dates and deadlines are in Fiji time, taken as UTC+12 all year. On pages and in mail, a date outside the current year in Fiji has its year.
- A change may be needed after the wedding. The form, the change's page and the request to answer, on the first screen and by mail, then say how many days after.

### Finding a boat
- The last sailing is the one that arrives latest, of those that still take orders, carry that kind of cargo, and arrive no later than the day needed and no earlier than any first day. Of two on the same day, it's the one whose orders close later.
- A sailing's orders close at its deadline itself. A charter needs no notice, so its deadline is the midnight that ends the boat's day.
- A sailing can't be added on, or moved to, a day that has passed, or be canceled after the day that it arrives.
- Until a change is ordered, its sailing and its fee follow the timetable and the clock. An order keeps its boat and its fee, even if a sailing is listed later, or an earlier release chartered it more than 30 days ahead.
- A change that's waiting for a sailing can be answered, for its cost alone, but not ordered, and shows as declined if anyone declines it. The page and the mail say that there's no boat yet, and the day that its fee would start.
- An order that's taken back is planned again, which is also the remedy if its boat was missed. The manager is first warned if the boat's day has passed, or on a sailing the day needed, and that it can't be ordered again until that's moved. If midnight makes that so while the question is open, they're asked afresh.

### Answering
- An approval stands while neither its part of the cost nor its part of the fee is more than was approved, even if a fee goes away and comes back, or its payer is disabled.
- A change's form says, before it's saved, which edits clear every answer.
- A payer may change their answer. After 50 answers to one change, they can take back an approval, and answer when they're asked, as they are after an edit that clears their refusal. They can turn a refusal into an approval once 24 hours have passed since their last answer to it, and are told when that is, rounded up to the minute. They can't give the same answer again, even with a new reason.
- A payer whose approval no longer covers their share is shown as "Asked again", even if they're disabled. Once the day needed has passed, they're shown as "Too late to ask", until a manager moves that day.
- The order desk and an open change's page tell managers when a payer whose approval is missing is disabled or hasn't accepted their invitation. That includes one who declined, or is asked again.
- Where a card says who is awaited or has declined, it calls its reader "you".

### Mail and the desk
- Within five minutes, a payer is mailed when their answer is needed, and the managers when a change is ready or declined. Whoever hasn't acted is mailed again when a change starts or stops waiting for a sailing, a day before the deadline, and whenever that last day's deadline moves.
- Reminders hold up no save for more than a second, however many changes are open or past their days.
- An invitation lasts a week. Adding a guest to a wedding before they've accepted mails a new link, and ends the old one.
- The top of the order desk gives the earliest deadline that's still to come, a sailing's or any charter's, and how many changes have it. A sailing wins a tie. A change that's waiting for a sailing has none yet.

### Reading the history
- Everyone who may see a change may read its whole history, with earlier amounts, earlier payers and reasons for declining.
- A line has everyone's name as it was then, with today's added if it differs, as in "Sue, now Susana, approved". An entry's line gives the title, notes, cargo, both days, cost, payers and parts. An edit's line gives each of those that changed, old and new, and no others. A line that an earlier release saved has only today's name, and at most a title and a cost.
- The history says when a change joined or left a shared charter and who caused that, when the boat's day moved, and its part when it was ordered. Leaving has a line of its own, after that of the edit, the withdrawal or the taking back that caused it. No line names another change.

### Moving a wedding's changes
- Once a wedding's day is altered, its form has a box, "Move its changes too", if there's a change to move. It starts ticked, and says how many will move and by how many days. Unticked, only the wedding moves.
- Ticked, every open change has its day needed and any first day moved, even if those have passed. That's an edit under the manager's name. The form names the ordered changes, which don't move.
- A shared charter keeps its day. Once all the changes have moved, any that no longer suits it drops off.
- The save is refused if a change would then be needed on a day that has passed, or have a day outside the years 0 to 9999. The refusal names the earliest entered of those.

### Sharing a charter
- To join one, a change has to be open, in time, in need of a charter and on no other. The form suggests the latest day that suits them all, and previews everyone's shares. A refusal names the change at fault.
- Until it's ordered, a manager can add changes, take them off, move its day or break it up, even after its day. It can't be given a day that has passed. Payers can answer after the boat's day too, and moving that day asks nobody again.
- The fee is divided in proportion to the changes' costs, or equally if all cost nothing. Odd cents go to those that lost most by rounding, and then to the earliest entered. A change's part is split among its payers as a whole fee is. Until it's ordered, the parts follow the costs, the resort's fee and what's on board.
- An open change drops off when it's withdrawn, when a sailing can bring it, or when an edit puts it more than 30 days ahead or leaves the boat's day outside its days. It's then planned alone, and doesn't return by itself. With fewer than two changes left, the shared charter ends.
- A manager orders it in one step, at the figures and the day that they saw, and none of its changes is called ready before all are. Taking it back leaves them together, apart from any that then drop off.
- The order desk shows it as one item, with its changes and whoever holds it up. The desk offers to share a boat among a wedding's late changes whose days overlap, or to add them to a shared charter that isn't ordered, and says how much that would save.
- An offer's form keeps the offer that it was opened with. "Add to the charter" adds just those changes to whatever is on board by then, and doesn't move a day that another manager has moved meanwhile.
- The timetable lists each shared charter on its day, with its wedding, its load and whether it's ordered. A charter that's ordered for one change is listed on the day that it's needed.
- A relative's page and mail give the boat's day, the whole fee and their own change's part. Once that change's payers have all agreed, the page says if it's waiting for others. They're sent nothing else about changes that they don't pay for, though they can work out what the rest cost in all.
