# Rent Book

A rent statement whose late fees follow the day that the money really arrived. A landlord sets each tenancy's rent, days of grace and late fee. Tenants report their payments, and the landlord confirms or corrects them. Both see every month, the payments that covered it, and the shortfall behind any fee. No fee is ever saved, so a payment that's entered late removes one that wasn't deserved.

A payment that includes late fees says how much of it is for them, and the rest is rent. A correction can't raise that figure above what the tenant reported. On a payment that a landlord records, the app takes the landlord's word for it.

    ADMIN_EMAIL=you@example.com ADMIN_PASSWORD=a-long-password stet run

Open http://127.0.0.1:8080 and sign in with those, as the landlord. Adding a tenancy invites its tenant by email, and `stet run` prints that mail with its link. Without the two settings the server still starts, but a new one has nobody who can sign in. A landlord can invite other landlords, and any of them can demote or disable the rest.

NOTES.md has the rules. src/ledger.stet works out the fees, src/state.stet is what's saved, and src/access.stet says who may see it. The page starts in site/src/app.stet.

## How sure is it?
`stet prove --thorough` checks the proofs, and `stet test --thorough --scripts` runs the tests, which need Node 22.15 or later.

**Proved of the ledger,** for any bills and payments:
- A month draws its one flat fee if it was short, and otherwise none. It's never short during its days of grace, and money that arrives after them doesn't excuse it.
- Whatever fees are unpaid, a month isn't late if its rent and all older rent arrived in time, not counting the amounts said to be for fees.
- While any of those bills has rent left to pay, no payment gives fees more than it said.
- Money that wasn't said to be for fees goes to rent for as long as any is unpaid. No month gets more than its rent, or any of it before each older month is paid in full.
- The months never get more money than was paid.

Making the bills from a tenancy's terms and waivers, and picking out the confirmed payments as last corrected, are only tested. So is how much of the amount said to be for fees does go to them.

**Proved of every change that the server makes:**
- Only a landlord confirms or rejects a payment, and never their own. Only the tenant reports or withdraws one.
- No payment is confirmed for a day in the future. Which day it is in the landlord's time zone is only tested.
- Only a landlord changes a tenancy or the settings, and a tenancy never passes to another tenant.

**Proved of reading:** the one function through which a query can open a saved tenancy or payment opens it just for its tenant or a landlord. That no reply gives one away by other means is only tested.

**Checked on every change,** which isn't saved if it fails: a payment's history only grows, a tenant changes only a waiting report, the amount for fees isn't raised above the tenant's report, a waived fee stays waived, and a tenancy with payments is neither deleted nor given harsher terms for a month that's due.

**Only tested:** the rest of NOTES.md, such as that a payment counts once through races, lost replies and crashes, and all that the page and the mail show. The ledger is also compared with a slow model on generated histories.

## The page's parts
Its tables are extra/data_table, and its dialogs, tabs, menu, toasts and time zone picker are Stet's widgets. The months and the waiting reports aren't data tables, since each holds sentences and a varying number of lines, and they have just one useful order. People is the starter's list.

## Putting it online
Stet's pages are experimental. `stet accept` records the saved types, so run it after they change. A release from before payments had an amount for fees can't read the payments that this one saves, so back up before you upgrade.

For a hosting service, run `stet release --verify --target x86_64-linux-gnu` and then `stet deploy docker`, which adds a Dockerfile and out/backup. Ship everything in out/, and give it these settings. `stet doc DEPLOY BACKUPS` has the rest.
- HOST=0.0.0.0 serves other machines, and PORT is 8080 by default. HOSTS lists the names that people call it by, separated by commas, such as notes.example.com or a router's nas.lan or nas.fritz.box. The server refuses any other, apart from an address or a local name such as localhost.
- STET_BEHIND_PROXY=https says that a proxy in front of it handles TLS. With no proxy, as on a local network, set it to `none`. Passwords and cookies then travel unencrypted.
- DATA is the folder that it saves in, which has to be on a disk that lasts. After the first start, set DATA_THERE=1, so that it won't start empty if that disk is missing. Back it up with `out/backup --from FOLDER --to NEW_FOLDER`, and never with cp.
- ADMIN_EMAIL and ADMIN_PASSWORD add a landlord. Use an address that's yours, since its mail can reset the password. If no landlord can sign in, a new address adds another.
- SMTP is the mail relay's HOST:PORT, and SMTP_LOGIN is user:password@HOST if it needs a login. MAIL_FROM is the sender's address, and SITE_URL is where a mail's links lead. No tenancy can be added until mail can be sent. To try the built server without a relay, SMTP=log prints each mail.
