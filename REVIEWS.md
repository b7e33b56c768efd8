# Reviews

Both bugs of the first review have been fixed, and so have bugs 1 and 2 of the second. Its bugs 3, 4 and 5 are still open. The owner has answered the first question of each: an order keeps its days, and an address of another name is refused.

## 8 January 2027, of f84513a

Two bugs were found. Neither charges anyone more than they approved.

**What was tried.** In scenes: the wedding's form with two managers, a reload, Back, no network and a late request; the change forms left open during a move; a move to the year 9999, and one around a shared charter whose day had passed; oddly written costs, and a shared charter at the largest costs and fee. On the built server: strangers, 16 moves at once, a kill and a repeat, data saved by bf6599e, deadlines in the year 0, a mail relay that refuses or defers some addresses, and up to 4,000 open changes.

### Bugs, worst first

**1. With a few thousand open changes, nobody is mailed, and every save waits up to 10 seconds.**
- Input: 500 past weddings of 8 guests each. Each has 8 changes, split among all 8, whose days passed and that nobody withdrew. There are 50 sailings. Then add a wedding 20 days off, and enter chairs for Raj. (The old rows were entered by a scratch build that accepts a past day. The committed program then ran on them.)
- Right answer: Raj is mailed within five minutes, as NOTES.md says, and saves aren't held up. Nobody has anything to answer in the old weddings.
- What it did: Raj had no mail in the 150 seconds after the sweep was due. The log said 9 times that `"look for reminders" is stuck … it took too long, so it wasn't saved`. Each try held up a manager's save for 10 seconds, and the next began a few seconds later.
- It needs no past days. Set `WEDDINGS_TO_COME, CHANGES_EACH, PAYERS_EACH = 500, 6, 6` in slow/five_years.py, and no reminder at all is sent.
- Smaller books get their mail, but saves stop at each sweep: for 2 seconds with 1,000 overdue changes and 2,000 payers, 8 seconds with 3,000 and 3,000, and 3 seconds with 1,500 coming changes and 600 payers.

**2. An out-of-date form that had no change to move still moves the wedding, and leaves a change behind without a word.**
- Input: Ana and Tom marry on 20 March. Their only change is the orchids, which are needed on 19 March and ordered on Trader. A manager opens "Edit wedding" and types 27 March. The form says "To move an order too, take it back first". That tab loses its network, and the order is taken back from elsewhere. The manager presses Save, and the network returns 3 seconds later.
- Right answer: a refusal. NOTES.md says that a save that's out of date or held up "is refused if the changes to move are no longer the ones that the page had". The page had none, and now there's one. With a second, open change in the book, the same steps are refused.
- What it did: the wedding moved to 27 March. The orchids stayed on 19 March with both approvals, and the desk showed them as "Ready to order". One press ordered them for 18 March, nine days early, and charged Mere and Raj.
- It's the same if a wedding has no changes, its save is held up for 5 seconds, and its first change is entered meanwhile.

### For the owner to decide

Each of these was seen, and may be as you want it.
- **Should an order move with its wedding?** The ticket says so, and the app doesn't (the open question in NOTES.md). Only the form warns of it. After a move to 27 March, neither the desk nor the orchids' page flags that they still come on the 18th.
- **Should a payer be shown the new days when a move asks them again?** Raj had approved chairs on Trader, and the wedding moved a week. His second mail and the card on his first screen were word for word the same as before. Neither gives the day needed or says what changed, and he can approve from that card.
- **Should a late refusal count after an order has been placed and taken back?** Raj's was accepted. NOTES.md can be read as refusing any late answer once "the change has been ordered since", or as saying that only of a late order.
- **May a relative work out the cost of a change that's hidden from them?** Sue's FJ$70 kava shares a charter with just the orchids. Her part is FJ$160.81 of FJ$850, which gives their FJ$300. NOTES.md allows this.
- **Should an approval stand if an earlier release moved its days?** Kava that was approved and then moved by 6 days under bf6599e is still ready to order today, and its history doesn't show the move. Rule 5 allows this.
- **Should the desk say that an approval came from someone who has since been disabled?** It shows "Everyone has agreed", and the order goes through. NOTES.md allows this, but an account may be disabled because someone else got into it.

## 8 January 2027, a second review, of 16daad9

Five more bugs were found, of which the last three are small. None charges anyone more than they approved. The code is as it was at the first review, so its two bugs still stand.

**What was tried.** In scenes: the desk's offers and the forms for charters, changes and sailings, with a second manager, a reload and Back; double clicks; lost and repeated invitations; people who are demoted, disabled or dropped as payers with a page open; German and Arabic browsers; the tables' sorting and search; and a phone's screen. On the built server: 100 changes of 100 payers each with 1,500 sailings, 25 odd addresses and odd titles through an SMTP relay, two admins demoting each other at once, and restarts with other values of ADMIN_EMAIL. In Chromium: markup in a reason for declining, half-typed dates, and printing a long bill in dark mode. Backups weren't tried, since `stet deploy docker` needs a tool that wasn't installed.

### Bugs, worst first

**1. "Add to the charter" undoes another manager's decision without a word, and erases a payer's refusal.**
- Input: no sailing is listed. The orchids, the chairs and the kava share a charter on 19 March, and Sue has declined the kava. Ice (FJ$50, Sue, 19 March) is late too, so the desk says "Ice could join the shared charter". A manager presses "Add to the charter", and touches nothing in the form. Litia, another manager, then takes the kava off. Ten seconds later, the first manager presses Save.
- Right answer: the kava stays off and declined, or the save is stopped. NOTES.md says that taking a change off "clears nothing", and the first manager chose only to add the ice. If they tick the ice under "Change load or day" instead, the same save is stopped with "this has changed since you opened it".
- What it did: nothing on the first manager's screen changed, and the save went through. The kava was back on the boat, and its history said that they had put it there. Sue's refusal was gone, and she was mailed to approve FJ$189.00. The charter was again held up by her answer.
- An offer's untouched form also saves a load or a day that came in after it was opened. "Share a charter" was opened for three changes on 19 March, and ice was then entered for 2 March. Five seconds later, one press put all four on a boat for 2 March. The fields had changed on the screen, but nothing stopped the press.

**2. Taking back an order after its day says that the payers are asked again, but they aren't, and the charge can't be put back as it was.**
- Input: the orchids (FJ$300, needed on 19 March) are ordered on Trader, which arrives on the 18th. On 21 March, a manager presses "Take back order".
- Right answer: a warning that it can't be answered or ordered again on those days, as NOTES.md says of a day that has passed.
- What it did: the dialog said "a charter fee is added … and the payers are asked again". The change's page then showed both payers as "Asked again", for FJ$1,150 in all. But Raj wasn't mailed and had no button, and his page said "This wasn't ordered in time". The manager was left with Withdraw and Edit, so billing flowers that have already come would take a false day.

**3. The form for a change can demand a field that it has hidden.**
- Input: edit the orchids, which Mere and Raj pay for. Clear "Parts for Mere", since she's to pay it all, remove Raj, and press Save. It's the same if her parts are 0 or 1.5.
- Right answer: it's saved with Mere paying all of it, or her parts can be corrected.
- What it did: it refused with "Payers parts: This is required.", and the form had no field for parts.

**4. The manager is told that an invitation was mailed to an address that the app won't send to.**
- Input: add Vili to a family as `vili!@example.com`, a slip for `vili1@`, and then press "Invite again" under People. It's the same with `%`.
- Right answer: the address is refused, as other bad ones are, or the manager is told that no mail went.
- What it did: it added Vili, and said "A new link is on its way to vili!@example.com." No mail was tried either time, and only the server's log said so.

**5. A link in a reason for declining runs off a phone's screen.**
- Input: Raj declines with `Cheaper at https://www.example.com/search?q=white+orchids&utm_source=newsletter&utm_campaign=wedding_flowers`. Mere opens the change on a screen that's 390 pixels wide.
- Right answer: the reason wraps, as it does in the history on the same page.
- What it did: the page scrolled sideways. A title with a very long word does the same.

### For the owner to decide

Each of these was seen, and may be as you want it.
- **Should adding someone warn that the address is already another person's?** Adding "Tom" as one of the couple, with the address of Zoe from another wedding, added Zoe and dropped the typed name. She could read every bill at once. Under People, inviting "Litia" as a manager with the address of Vili, who hadn't accepted yet, renamed him on his shares and made him a manager.
- **Should two relatives with the same name be told apart?** The list of payers offers "Mere" and "Mere", with no relation or address. Whichever is picked can read the change and is asked to pay.
- **Should a payer who declined hear when the charter fee goes away?** Sue declined kava at FJ$920. A sailing was then listed, which made it FJ$70. She wasn't mailed, and the manager was told again that it "needs a new plan". Her refusal stays until she thinks to look, or the change is edited.
- **Should reminders go to an address that nobody has confirmed?** Before Vili had accepted, his address was mailed the couple's names, the change's title and his share. If that address is mistyped, a stranger gets them, and nothing in the app corrects an address.
