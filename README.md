# Last Boat

A wedding change book for an island resort in Fiji. A manager lists the supply boats and enters each change that a couple want. The app finds the last boat that can bring it, or adds a charter fee, and splits the cost. Each paying relative approves or declines their own share, and sees their running bill. If a boat is missed, they're asked again, on the page and by mail.

    stet build
    SMTP=log ADMIN_EMAIL=you@example.com ADMIN_PASSWORD=… tmp/main    # then open http://127.0.0.1:8080

Sign in as that admin, list the sailings, and add a wedding and its family. Everyone else joins by a mailed invitation, and with `SMTP=log` the server prints each mail in place of sending it. An admin makes managers under People, and can demote or disable any other admin. [NOTES.md](NOTES.md) has the rules, and who may see and do what.

## What's proved, and what's only tested

**Proved for every mutation and job,** and checked again on each save (`State.rules` in src/state.stet):
- An order's shares total its cost and its charter fee exactly.
- Every payer of an order has approved at least their part of the cost, and at least their part of the fee.
- Nobody gives or alters someone else's answer, and no answer outlasts an edit to the title, the notes or the kind of cargo.
- An order goes on a sailing that still takes orders, carries it and is in time. It goes by charter, at the resort's fee, only if there's no such sailing. Turning Fiji's clock into a deadline is only tested.
- An order can only be taken back, and a withdrawal is final. No change is erased, and no line of history is rewritten. That each action adds its line is only tested.
- Only a manager alters the sailings, the fee, the weddings, their families, or anything about a change but its answers.

**Proved of one function.** That the right values reach it, and that its answer reaches the screen, is only tested.
- Of the sailings that can bring a change, none arrives later than the one that's chosen (`plan`).
- Each payer's part of the cost, and of the fee, is less than a cent from their exact proportion (`split`). Who gets an odd cent is only tested.
- A change whose status is ready can always be ordered (`Change.order`). Working out that status is only tested.
- A change is charged to someone exactly when it's ordered and they're a payer. If the order kept the rules above, it's for no more than they approved (`line_for`). Adding up a bill is only tested.
- A guest is given a change only if they're in its wedding, as one of the couple or one of its payers (`find_change`), and its history only if they're given the change. The compiler checks that no query opens those rows in any other way.

**Checked on each save, but not proved:** no order is left on a sailing that can't bring it, and the payers of a change that isn't withdrawn belong to its wedding.

**Only tested:** everything on the page, the mail, accounts, and who sees which weddings and bills. The tests also cover stale screens, people acting at once, lost replies, crashes and generated requests. The proofs take the store's own code on trust, and say nothing of rows that another release saved.

## Finding your way

    stet run --watch    # serves it at http://127.0.0.1:8081, and shows each edit that you save
    stet test           # this and the above need Node 22.15 or later
    stet prove
    stet accept         # records the saved types, after they change

Start with src/change.stet, which is the life of a change, and then src/state.stet and src/access.stet. share/ has the planning and the splitting, and site/src/ has the screens. src/resort.tests has the cast of the tests' scenes.

The page uses Stet's look, data_table, dialog, toasts, tabs, menus, MultiSelect, avatars and icons. The timetable is cards and not a data_table, since each sailing holds a list of its own. The order desk, a family and a bill's items are the look's plain lists, since they have no columns to sort.

## Putting it online
Stet's pages are experimental.

For a hosting service, run `stet release --verify --target x86_64-linux-gnu` and then `stet deploy docker`, which adds a Dockerfile and out/backup. Ship everything in out/, and give it these settings. `stet doc DEPLOY BACKUPS` has the rest.
- HOST=0.0.0.0 serves other machines, and PORT is 8080 by default. HOSTS lists the names that people call it by, separated by commas, such as notes.example.com or a router's nas.lan or nas.fritz.box. The server refuses any other, apart from an address or a local name such as localhost.
- STET_BEHIND_PROXY=https says that a proxy in front of it handles TLS. With no proxy, as on a local network, set it to `none`. Passwords and cookies then travel unencrypted.
- DATA is the folder that it saves in, which has to be on a disk that lasts. After the first start, set DATA_THERE=1, so that it won't start empty if that disk is missing. Back it up with `out/backup --from FOLDER --to NEW_FOLDER`, and never with cp.
- ADMIN_EMAIL and ADMIN_PASSWORD add an admin. Use an address that's yours, since its mail can reset the password. If no admin can sign in, a new address adds another.
- SMTP is the mail relay's HOST:PORT, and SMTP_LOGIN is user:password@HOST if it needs a login. MAIL_FROM is the sender's address, and SITE_URL is where a mail's links lead.
