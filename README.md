# Last Boat

Last Boat is a wedding change book for an island resort in Fiji, where flowers, food and extra chairs all arrive by boat. A manager lists the sailings, and enters each change that a couple want, with its cost and the relatives who will split it. The app finds the last sailing that can bring it. Each of those relatives approves or declines their own share, and sees their running bill. Once they have all approved, the manager orders the change.

If no sailing can bring a change, it waits for one until it's needed within 30 days, and then it gets a charter fee, which starts at FJ$850. Its payers are asked again, on the page and by mail. A manager can put several late changes of one wedding on a shared charter, which divides one fee among them. When a wedding moves, its changes can move with it.

The app records no payments, and knows nothing of what a supplier may charge for a missed boat. [NOTES.md](NOTES.md) has the rules, and says who may see and do what.

## Taking one change to a bill

Build the server, which takes a few minutes, and start it. It saves its data in the folder data/.

    stet build
    SMTP=log ADMIN_EMAIL=you@example.com ADMIN_PASSWORD=try-last-boat tmp/main

Open http://127.0.0.1:8080, and sign in as you@example.com with the password try-last-boat. The days below are counted from today.

1. Under **Sailings**, press **Add a sailing**. Call the boat Trader, have it arrive in 10 days, and have its orders close at noon in 5 days. Press **Add sailing**.
2. Under **Weddings**, press **Add a wedding**. Enter Ana & Tom, with a day 12 days from now, and press **Add wedding**.
3. Press **Add someone**, and add Mere with the address mere@example.com. Add Raj with raj@example.com in the same way.
4. Press **New change**. Enter the title Orchids and a cost of 300, and leave the day as it is. Choose Mere and Raj as the payers, and give Mere 2 parts and Raj 1. Press **Ask for approval**. The change's page shows that Trader brings it, and that Mere's share is FJ$200.00 and Raj's is FJ$100.00.
5. Find Mere's invitation. With `SMTP=log`, the server prints each mail in its terminal in place of sending it. Look for `mail: not sent, to "mere@example.com"`. The next line has a link that begins `http://127.0.0.1:8080/reset#`. Open that link, without its quotes, in a private window, so that you stay signed in as the manager in the first. Choose a password, such as try-last-boat again, and press **Set password** and then **Sign in with it**.
6. Sign in there as mere@example.com, and press **Approve FJ$200.00**. Then follow Raj's invitation in that same window, sign in as him, and press **Approve FJ$100.00**.
7. In the manager's window, open the **Order desk**, where the orchids are ready to order. Press **Place order**.
8. Raj's first screen now has his bill, with FJ$100.00 charged, and **See each item** lists the orchids. Mere's bill has FJ$200.00.

Had Trader's orders closed before step 7, the orchids would have needed a charter. Mere would then have been asked again for FJ$766.67, and Raj for FJ$383.33. src/readme.tests follows these eight steps.

An admin can do all that a manager can. Under **People**, they can also make managers, and demote or disable any other admin.

## Known bugs and limits

- A change's form demands a hidden field if one payer's parts are blank and the others are removed.
- An address with ! or % is accepted, but never mailed.
- A long link in a reason for declining runs off a phone's screen.
- An "Enable" that's held up on the way undoes a later "Disable".
- Two people of one name can't be told apart. If you type one Mere's address for another Mere, the first is added.

## What's proved, and what's only tested

A change is *open* until it's ordered or withdrawn, and *in time* until the day that it's needed has passed.

### The promises in SPEC.md

These are proved of every order, whichever mutation or job saved it. They're checked again on each save, and a new release won't start on rows that break one.

- **The shares total the cost exactly.** They total any charter fee exactly too, and each payer's part of either is less than a cent from their exact proportion. Who gets an odd cent is only tested.
- **A change is ordered only when all its payers have agreed.** Each has approved at least their part of the cost, and at least their part of the fee.
- **Nobody is charged more than they approved.** Since the fee is approved apart from the cost, a new charter fee needs their agreement again.

It's also proved of today's queries that a bill charges exactly that person's shares of their wedding's orders, that a wedding's bills total its orders, and that the first screen's query leaves out none of someone's bills. A bill's other two figures, approved and asked, are only tested.

### Proved of every mutation and job

These are checked again on each save. The first is also checked at a new release's start, but the rest say nothing of what another release saved.

- No order is left on a sailing that can't bring it, and the payers of a change that isn't withdrawn belong to its wedding.
- Only a payer answers, for themselves, while the change is open and in time. An approval is of exactly the share that they're asked for. An answer is only cleared as rule 7 of NOTES.md allows, and none outlasts an edit to the title, the notes, the cargo or either day.
- An order goes by the last sailing that can bring it. It goes by charter, at the resort's fee or a part of it, only if there's no such sailing and it's needed within 30 days. Nothing is ordered while it's waiting for a sailing, or after its own day or its shared charter's.
- No sailing is put on a day that has passed, or canceled after its day.
- A change joins a shared charter only while it's open, in time, in need of a charter and on no other, for a day that suits it, and with no refusal left. All of a shared charter's changes are on order, or none is.
- An order can only be taken back, a withdrawal is final, and no change or wedding is erased.
- Each action on a change adds one line to its history, and dropping off a shared charter adds one more. A line truly says who did what and when, with the names as they were, and is never rewritten. Showing the lines, picking out what an edit changed, and the reason for leaving a shared charter are only tested.
- Only a manager alters the sailings, the fee, the shared charters, the weddings, their families, or anything about a change but its answers.

That a shared charter has two or more changes of one wedding, on a day that suits them all, isn't proved, but is checked on each save and at a new release's start. So is the total of an ordered charter's parts.

### Proved of today's queries and mutations

A new query or mutation needs claims of its own.

| Subject | Proved | Only tested |
|-|-|-|
| Answering | The saved answer is the one that was sent, for the revision and the share that the page had. While a change is open and in time, a payer's first 50 answers from an up-to-date page are accepted, and so are the later ones that NOTES.md allows. | An approval is refused during the 24 hours' pause, and the payer is told when that ends. |
| Status | An open change that's in time and that nobody has declined waits for a sailing, with no fee, just when none can bring it and it's over 30 days ahead. Once a change's day has passed, its list of payers has nobody as asked again. | Payers are shown as asked again until then, and the day that a fee would start is right. |
| Ordering | A change on its own is ready just when it's open, in time, has a boat and is approved by all, and a manager who has seen its terms can then order it. Withdrawing it or taking it back is refused if it has been edited or ordered since the page read it. | Canceling a sailing or taking back a shared charter is refused from an out-of-date page. The manager is warned before taking back an order whose day has passed. |
| Dividing a fee | The parts total the fee exactly. Each is less than a cent from its proportion of the costs, or from an equal part if all are free. | The fee is divided before the order, each change is matched with its own cost and part, and the odd cents go to the right ones. |
| Ordering a shared charter | Every change on it is ordered, and their shares of the fee total the resort's fee. Each change that the manager saw is ordered at the figures and the day that they saw. Taking it back leaves none on order. | The manager saw them all, a fair order is accepted, no change is called ready before all are, and changes drop off when they should. |
| Moving a wedding | With the box ticked, each open change moves once, by exactly as many days, to a day that hasn't passed, and loses its answers. Nothing else that was entered is altered, and a shared charter keeps its day. No other change is touched, and none at all if the save is refused or unticked. | A fair move is accepted, one is refused after someone else's, and a form with no box is sent as ticked. |
| Access | src/access.stet gives a change, its history, a wedding, its family and a bill to just those whom NOTES.md names. The compiler checks that no query opens a change or its history in another way, apart from dividing a fee. | The queries for weddings and families go through src/access.stet. |
| Privacy | The queries for changes, shared charters, bills and history tell nobody of a change that they may not see. The exception is that a payer on a shared charter learns whether all have agreed, and their own change's part, which gives away what the rest cost in all. | The mail, the other queries and the mutations give nothing away. Timing and the ids of later changes are outside the proof too. |

The proofs are about calls that return, so they don't rule out a panic, or a call that takes too long. They take on trust the store's own code, and that sign-in finds the right person.

### Only tested

- Everything on the page is only tested, including what its forms send, the desk's deadline and offers, and the timetable's charters.
- So is turning Fiji's clock into a day or a deadline, which every rule about time relies on.
- So is stopping an old form for a newer refusal, or for a change that has been taken off a shared charter. A caller that doesn't say what it knows isn't stopped.
- So are the mail, the accounts, refusing an address of another name, telling only managers of a payer who can't sign in, and that the other mutations accept a fair request.

src/model.tests compares the server with a plain model through generated steps, and src/privacy.tests varies a secret and compares what a guest is sent. Other tests cover stale screens, late requests, people acting at once, lost replies, crashes and generated requests.

The compiler checks that nobody's reminders are worked out while saves wait. How soon they're sent is only timed, by the scripts in slow/. A sweep starts every four minutes, so they're out within five only if the mail relay takes them all within the other one.

## Finding your way

    stet run --watch    # serves it at http://127.0.0.1:8081, and shows each edit that you save
    stet test           # this and the above need Node 22.15 or later
    stet prove
    slow/five_years.py  # times the built server with five busy years of data
    slow/large_book.py  # times its reminders to 4,000 guests, of 6,000 open changes
    stet accept         # records the saved types, after they change

[AGENTS.md](AGENTS.md) says how to add to the program. Start reading at src/change.stet, which is the life of a change.

| For | Read |
|-|-|
| The tables, and saving a change | src/state.stet and src/state_writes.stet |
| The checks on every save | src/state_rules.stet and src/state_invariants.stet, which call src/change_rules.stet |
| Who may see what | src/access.stet |
| Finding a boat, its day, and splitting a cost | share/planning.stet, share/boat_days.stet and share/shares.stet |
| Shared charters, which are just the changes that have a `Berth` | src/shared_charters.stet, src/dropping_off.stet and src/state_portions.stet |
| Moving a wedding | src/moving.stet |
| Reminders | src/duties.stet, src/letters.stet and src/reminders.stet |
| What only the proofs use | src/state_specs.stet, src/shared_charter_specs.stet, src/bill_proofs.stet and src/privacy.stet |
| The screens | site/src/ |
| The cast of the tests' scenes | src/resort.tests and src/late_changes.tests |

The page uses Stet's look, data_table, dialog, toasts, tabs, menus, MultiSelect, avatars and icons. The timetable is cards and not a data_table, since each boat holds a list of its own. The order desk, a shared charter's load, a family and a bill's items are the look's plain lists, since they have no columns to sort. A shared charter's changes are ticked, and not picked in a MultiSelect, so that the cost and days of each can be compared.

## Putting it online
Stet's pages are experimental.

For a hosting service, run `stet release --verify --target x86_64-linux-gnu` and then `stet deploy docker`, which adds a Dockerfile and out/backup. Ship everything in out/, and give it these settings. `stet doc DEPLOY BACKUPS` has the rest.
- HOST=0.0.0.0 serves other machines, and PORT is 8080 by default. HOSTS lists the names that people call it by, separated by commas, such as notes.example.com or a router's nas.lan or nas.fritz.box. The server refuses any other, apart from an address or a local name such as localhost.
- STET_BEHIND_PROXY=https says that a proxy in front of it handles TLS. With no proxy, as on a local network, set it to `none`. Passwords and cookies then travel unencrypted.
- DATA is the folder that it saves in, which has to be on a disk that lasts. After the first start, set DATA_THERE=1, so that it won't start empty if that disk is missing. Back it up with `out/backup --from FOLDER --to NEW_FOLDER`, and never with cp.
- ADMIN_EMAIL and ADMIN_PASSWORD add an admin. Use an address that's yours, since its mail can reset the password. If no admin can sign in, a new address adds another.
- SMTP is the mail relay's HOST:PORT, and SMTP_LOGIN is user:password@HOST if it needs a login. MAIL_FROM is the sender's address, and SITE_URL is where a mail's links lead.
