# Last Boat

A wedding change book for an island resort in Fiji. A manager lists the supply boats and enters each change that a couple want. The app finds the last boat that can bring it, and splits the cost. If no boat can, a change that's needed more than 30 days after today in Fiji waits for a sailing, and one that's needed within 30 days gets a charter fee. A manager can put several such changes of one wedding on a shared charter, which divides one fee among them and is ordered whole. Each paying relative approves or declines their own share, and sees their running bill. If a boat is missed, they're asked again, on the page and by mail. When a wedding moves, one tick box moves its open changes by as many days.

    stet build
    SMTP=log ADMIN_EMAIL=you@example.com ADMIN_PASSWORD=… tmp/main    # then open http://127.0.0.1:8080

Sign in as that admin, list the sailings, and add a wedding and its family. Everyone else joins by a mailed invitation, and with `SMTP=log` the server prints each mail in place of sending it. An admin makes managers under People, and can demote or disable any other admin. The charter fee starts at FJ$850. The app records no payments, and knows nothing of what a supplier may charge for a missed boat. [NOTES.md](NOTES.md) has the rules, and who may see and do what.

An address that already has an account is only accepted with that account's name. Two people of one name can't be told apart, so if you type one Mere's address for another Mere, the first is added.

## What's proved, and what's only tested

A change is *open* until it's ordered or withdrawn, and *in time* until the day that it's needed has passed.

**Proved of every saved change,** whichever mutation or job ran (`State.invariants` in src/state.stet). These are checked again on each save, and a new release won't start on rows that break one.
- An order's shares total its cost and its charter fee exactly. Each payer's part of either is less than a cent from their exact proportion. Who gets an odd cent is only tested.
- Every payer of an order has approved at least their part of the cost, and at least their part of the fee.
- No order is left on a sailing that's canceled, doesn't carry it or arrives at the wrong time.
- The payers of a change that isn't withdrawn belong to its wedding.

**Checked on each save and at a new release's start,** and only proved where the lists below say so. A shared charter has two or more changes, of one wedding, with one day that suits them all. All of them are on order or none is, and an ordered charter's parts total one fee.

**Proved of every mutation and job,** and checked again on each save (`State.rules`). These say nothing of what another release saved.
- Only a payer answers, only for themselves, and only while the change is open and in time. An approval is of exactly the share that they're asked for at that moment, which on a shared charter is their share of that change's part.
- Only an edit clears an answer, and it spares the approval of whoever still pays for the same thing. The one exception is that joining a shared charter clears a change's refusals. No answer outlasts an edit to the title, the notes, the kind of cargo or either day.
- An order is placed on the last sailing that still takes orders, carries it and arrives in time. It goes by charter, at the resort's fee or a part of it on a shared charter, only if there's no such sailing and it's needed within 30 days. Nothing is ordered while it's waiting for a sailing, after the day that it's needed, or after its shared charter's day.
- A change joins a shared charter only while it's open, in time, needs a charter and is on no other, and only for a day that suits it. No refusal outlasts its joining.
- A shared charter has all of its changes on order, or none.
- No sailing is put on a day that has passed, or canceled after its day.
- An order can only be taken back, and a withdrawal is final. No change or wedding is erased.
- Each action on a change adds one line to its history, and one more if it drops the change off a shared charter. No line is rewritten.
- A line says who acted, when and what they did, with each person's name as it was then. An order's line has the amount, and the boat or its part of a shared fee. An entry's has all that was entered, and an edit's has the old and the new. Showing the lines, picking out what an edit changed, and the reason given for leaving a shared charter are only tested.
- Only a manager alters the sailings, the fee, the shared charters, the weddings, their families, or anything about a change but its answers.

**Proved of today's queries and mutations.** A new one needs claims of its own.
- The saved answer is the one that the payer sent. It's refused if the change has been edited since their page read it, and an approval is of the share that their page had (src/answers.stet).
- While a change is open and in time, a payer's first 50 answers from an up-to-date page are accepted. After those, they can still answer when they're asked, take back an approval, or turn a refusal into an approval 24 hours after their last answer to it. That a sooner approval is refused, and the time that they're told, are only tested.
- An open change that nobody has declined is waiting for a sailing just when none can bring it and it's needed more than 30 days ahead. It then has no fee. The day that's shown for its fee to start is only tested.
- A change that's on its own is ready just when it's open, in time, has a sailing or a charter and is approved by every payer, and a manager who has seen its current terms can then order it (`Change.status`, `orders.place`).
- When the resort's fee is divided among a shared charter's changes, the parts total it exactly (`State.portions_on`). Each is less than a cent from its proportion of the costs, or from an equal part if all are free (share/sharing.stet). That the fee is divided before the order, that each change is matched with its own cost and part, and who gets an odd cent, are only tested.
- Ordering a shared charter orders every change on it, and their payers' shares of the fee total the resort's fee at that moment. Each change that the manager saw is ordered at the figures and the day that they saw, but it isn't proved that they saw them all. Taking the charter back leaves none of them on order (src/shared_charters.stet). That a fair order is accepted, that no change is called ready before all on its boat are, and when a change drops off, are only tested.
- When a wedding is saved with "Move its changes too" ticked, each of its open changes moves by exactly as many days, to a day that hasn't passed, and loses its answers. Nothing else that was entered is altered, a shared charter keeps its day, and a repeat of the save can't move a change again (src/weddings.stet, src/moving.stet). That a fair move is accepted, and that one is refused after someone else's, are only tested.
- Saving a wedding never touches an order, a withdrawn change or another wedding's change. If it's refused or unticked, it touches no change at all. That a form with no box is sent as ticked is only tested.
- Withdrawing a change, or taking back its own order, is refused if it has been edited or ordered since the manager's page read it (src/orders.stet). Canceling a sailing or taking back a shared charter also takes back orders, and refusing those from an out-of-date page is only tested.
- Once the day that a change is needed has passed, its list of payers has nobody as asked again (src/shown.stet). That they are until then, and the warning before an order is taken back, are only tested.
- A bill charges exactly that person's shares of their wedding's orders, which is no more than they approved for them. A wedding's bills total the costs and the fees of its orders (src/bills.stet). The first screen's query leaves out none of someone's bills. A bill's other two figures, approved and asked, are only tested.
- src/access.stet gives a change, its history, a wedding, its family and a bill to just those whom NOTES.md names. The compiler checks that no query opens a change or its history in any other way, apart from dividing a shared charter's fee. That the queries for weddings and families go through it is only tested.
- The queries for changes, shared charters, bills and history tell nobody about a change that they may not see, or even that there is one (src/privacy.stet). The exception is on a shared charter, where a payer learns whether everyone on board has agreed, and their own change's part of the fee, from which they can work out what the rest cost in all. The proof doesn't cover timing, the ids of later changes, the mail, the other queries or the mutations.

**Only tested:**
- Everything on the page, including what its forms send, the desk's deadline, its offers to share a boat and the timetable's charters.
- That an old form is stopped for a newer refusal, or for a change that has been taken off a shared charter (src/setbacks.stet). A caller that doesn't say what it has seen isn't stopped.
- Turning Fiji's clock into a day or a deadline, which every rule above about time relies on.
- The mail, accounts and email addresses, refusing an address of another name, and telling only managers of a payer who can't sign in.
- That the other mutations accept a fair request.

src/model.tests compares the server with a plain model through generated steps, with and without shared charters, and with the wedding moving. src/privacy.tests varies other people's answers, orders, bills, accounts and weddings, and compares what the queries and mutations send to a guest. The tests also cover stale screens, requests that arrive late, the limit on a payer's answers, people acting at once, lost replies, crashes and generated requests. src/reminders.tests checks everyone's last mail after generated steps, and src/history.tests reads the history back after generated edits and renamings.

The proofs are about calls that return, so they don't rule out a panic, or a call that takes too long. They take on trust the store's own code, and that sign-in finds the right person.

The compiler checks that nobody's reminders are worked out inside a change to the store, where saves would wait (src/main.stet). How soon they're sent is only timed, by the scripts in slow/. A sweep starts every four minutes, so they're out within five if the mail relay takes them all within the other one.

## Finding your way

    stet run --watch    # serves it at http://127.0.0.1:8081, and shows each edit that you save
    stet test           # this and the above need Node 22.15 or later
    stet prove
    slow/five_years.py  # times the built server with five busy years of data
    slow/large_book.py  # times its reminders to 4,000 guests, of 6,000 open changes
    stet accept         # records the saved types, after they change

Start with src/change.stet, which is the life of a change, and then src/state.stet and src/access.stet. A shared charter is just the changes that have a `Berth` on it, and src/shared_charters.stet and src/dropping_off.stet alter those. src/moving.stet moves a wedding's changes with its day. src/state_specs.stet, src/shared_charter_specs.stet, src/bill_proofs.stet and src/privacy.stet are only for the proofs. share/ has the planning and the splitting, and site/src/ has the screens. src/resort.tests and src/late_changes.tests have the cast of the tests' scenes.

The page uses Stet's look, data_table, dialog, toasts, tabs, menus, MultiSelect, avatars and icons. The timetable is cards and not a data_table, since each boat holds a list of its own. The order desk, a shared charter's load, a family and a bill's items are the look's plain lists, since they have no columns to sort. A shared charter's changes are ticked, and not picked in a MultiSelect, so that the cost and days of each can be compared.

## Putting it online
Stet's pages are experimental.

For a hosting service, run `stet release --verify --target x86_64-linux-gnu` and then `stet deploy docker`, which adds a Dockerfile and out/backup. Ship everything in out/, and give it these settings. `stet doc DEPLOY BACKUPS` has the rest.
- HOST=0.0.0.0 serves other machines, and PORT is 8080 by default. HOSTS lists the names that people call it by, separated by commas, such as notes.example.com or a router's nas.lan or nas.fritz.box. The server refuses any other, apart from an address or a local name such as localhost.
- STET_BEHIND_PROXY=https says that a proxy in front of it handles TLS. With no proxy, as on a local network, set it to `none`. Passwords and cookies then travel unencrypted.
- DATA is the folder that it saves in, which has to be on a disk that lasts. After the first start, set DATA_THERE=1, so that it won't start empty if that disk is missing. Back it up with `out/backup --from FOLDER --to NEW_FOLDER`, and never with cp.
- ADMIN_EMAIL and ADMIN_PASSWORD add an admin. Use an address that's yours, since its mail can reset the password. If no admin can sign in, a new address adds another.
- SMTP is the mail relay's HOST:PORT, and SMTP_LOGIN is user:password@HOST if it needs a login. MAIL_FROM is the sender's address, and SITE_URL is where a mail's links lead.
