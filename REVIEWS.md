# Reviews

## 8 January 2027, of f84513a

Two bugs were found. Neither charges anyone more than they approved.

**What was tried.** In scenes: the wedding's form with two managers, a reload, Back, no network and a late request; the change forms left open during a move; a move to the year 9999, and one around a shared charter whose day had passed; oddly written costs, and a shared charter at the largest costs and fee. On the built server: strangers, 16 moves at once, a kill and a repeat, data saved by bf6599e, deadlines in the year 0, a mail relay that refuses or defers some addresses, and up to 4,000 open changes.

### Bugs, worst first

**1. With a few thousand open changes, nobody is mailed, and every save waits up to 10 seconds.**
- Input: 500 past weddings of 8 guests each. Each has 8 changes, split among all 8, whose days passed and that nobody withdrew. There are 50 sailings. Then add a wedding 20 days off, and enter chairs for Raj. (The old rows were entered by a scratch build that accepts a past day. The committed program then ran on them.)
- Right answer: Raj is mailed within five minutes, as NOTES.md says, and saves aren't held up. Nobody has anything to answer in the old weddings.
- What it did: Raj had no mail in the 150 seconds after the sweep was due. The log said 9 times that `"look for reminders" is stuck … it took too long, so it wasn't saved`. Each try held up a manager's save for 10 seconds, and the next began a few seconds later.
- It needs no past days. Set `WEDDINGS_TO_COME, CHANGES_EACH, PAYERS_EACH = 500, 6, 6` in slow/five_years.py, and no reminder at all is sent.
- Smaller books get their mail, but saves stop at each sweep: for 2 seconds with 1,000 overdue changes and 2,000 payers, 8 seconds with 3,000 and 3,000, and 3 seconds with 1,500 coming changes and 600 payers.

**2. An out-of-date form that had no change to move still moves the wedding, and leaves a change behind without a word.**
- Input: Ana and Tom marry on 20 March. Their only change is the orchids, which are needed on 19 March and ordered on Trader. A manager opens "Edit wedding" and types 27 March. The form says "To move an order too, take it back first". That tab loses its network, and the order is taken back from elsewhere. The manager presses Save, and the network returns 3 seconds later.
- Right answer: a refusal. NOTES.md says that a save that's out of date or held up "is refused if the changes to move are no longer the ones that the page had". The page had none, and now there's one. With a second, open change in the book, the same steps are refused.
- What it did: the wedding moved to 27 March. The orchids stayed on 19 March with both approvals, and the desk showed them as "Ready to order". One press ordered them for 18 March, nine days early, and charged Mere and Raj.
- It's the same if a wedding has no changes, its save is held up for 5 seconds, and its first change is entered meanwhile.

### For the owner to decide

Each of these was seen, and may be as you want it.
- **Should an order move with its wedding?** The ticket says so, and the app doesn't (the open question in NOTES.md). Only the form warns of it. After a move to 27 March, neither the desk nor the orchids' page flags that they still come on the 18th.
- **Should a payer be shown the new days when a move asks them again?** Raj had approved chairs on Trader, and the wedding moved a week. His second mail and the card on his first screen were word for word the same as before. Neither gives the day needed or says what changed, and he can approve from that card.
- **Should a late refusal count after an order has been placed and taken back?** Raj's was accepted. NOTES.md can be read as refusing any late answer once "the change has been ordered since", or as saying that only of a late order.
- **May a relative work out the cost of a change that's hidden from them?** Sue's FJ$70 kava shares a charter with just the orchids. Her part is FJ$160.81 of FJ$850, which gives their FJ$300. NOTES.md allows this.
- **Should an approval stand if an earlier release moved its days?** Kava that was approved and then moved by 6 days under bf6599e is still ready to order today, and its history doesn't show the move. Rule 5 allows this.
- **Should the desk say that an approval came from someone who has since been disabled?** It shows "Everyone has agreed", and the order goes through. NOTES.md allows this, but an account may be disabled because someone else got into it.
