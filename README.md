# Rent Book

Rent Book is a web app in which a landlord and their tenants share rent statements. Its late fees follow the day that the money really arrived, so a payment that's entered late removes a fee that wasn't deserved.

The landlord sets each tenancy's rent, days of grace and late fee. Tenants report their payments, and the landlord confirms or corrects them. Both see every month, the payments that covered it, and the shortfall behind any fee. The landlord can also waive a fee, credit a month's rent, add a one-off charge, or move a payment that's on the wrong statement.

## Try it
Start the server from this folder:

    ADMIN_EMAIL=you@example.com ADMIN_PASSWORD=a-long-password stet run

1. Open http://127.0.0.1:8080, and sign in with that address and password. You're the landlord.
2. Press **Add a tenancy**. Enter any home, Ann as the tenant's name, and ann@example.com as her email. Enter a rent of 1000 that's first due on the 1st of last month, 5 days of grace and a late fee of 50. Press **Add tenancy**.
3. Ann's statement opens. Last month was $1,000.00 short on the 6th, so it shows "Late fee $50.00".
4. Suppose that she did pay in time. Press **Record a payment**, and enter 1000 as the amount and the 3rd of last month as the day. The form says that the fee would be removed. Press **Record payment**.
5. Last month now shows "On time", and its fee is gone. If today is after the 6th, this month still has a fee of its own.

Adding the tenancy also invited Ann. `stet run` prints that mail, and its link lets her choose a password and report her own payments. A payment is all rent unless it says how much of it is for fees and charges, which is called its amount for fees.

## What's proved and what's tested
`stet prove --thorough` checks the proofs, and `stet test --thorough --scripts` runs the tests, which need Node 22.15 or later. These are proved of the server:
- Each confirmed payment counts once, as it was last corrected, and the earliest money goes to the oldest rent.
- A month draws at most one fee, and only if it was short when its grace ended. It's short by exactly its rent less the payments listed under it that came in time.
- Whatever fees or charges are unpaid, a month isn't late if its rent and all older rent arrived in time, not counting amounts for fees.
- What's owed, less what's paid ahead, is the rent that's due, plus fees and uncancelled charges, less confirmed payments.
- Paying just what's owed today clears it, if the amount for fees is the unpaid fees and charges, and no payment or charge is dated after today.
- A statement never gains a fee because a new payment is confirmed or moved there, a credit is given, or a charge is cancelled.
- Only a landlord confirms, rejects or moves a payment. Its history only grows, and a move happens on both statements or on neither.
- A payment that looks like a confirmed one on its statement isn't reported, recorded, confirmed or moved there until it's said to be separate.
- A tenant's statements, previews and spreadsheets never depend on anyone else's tenancies or payments.

The proofs trust Stet's store and its sign-in, cover only calls that don't panic, and say nothing of how an older release saved its data. `stet prove --list-claims` lists them all, with those of the smaller rules.

Everything that the page and the mail show is only tested. So are accounts and invitations, which day today is, most of the rules on when a change is accepted, and what a payment that has moved between two tenants tells each of them. Tests also check that a payment counts once through races, lost replies and crashes, and compare the ledger and the whole server with a slow model.

## Limits
Payments and charges:
- There are no refunds or deposits, and changing the currency converts nothing.
- Only the landlord can tell whether two payments are the same money. A charge that's entered twice raises no question at all, and is owed twice.
- After a move, a month can give the move's day as the day of confirmation, as in "Confirmed Mar 10, but in time". The payment's history has the true day.
- The form for a new payment has a box for fees only while a fee or a charge is unpaid. So fees that were paid on the wrong statement may be reported as rent, and then stay owed after the move.
- A landlord can get around a tenant's amount for fees, by rejecting the payment and recording a new one.

Tenancies:
- Once a tenancy has had a payment, it can't be deleted, and a mistyped rent can't be raised for the months that are due. Even a withdrawn report or a payment that has moved away counts.
- A paid month is owed 30 days' notice of a rise, but a waiting report doesn't protect it. A landlord can also get around the notice, by rejecting the payment or ending the tenancy, and undoing that after the rise.
- Ending a tenancy stops the credits of later months from counting, with no warning. Deleting one takes its credits and charges with it, even any that the page hasn't shown yet.

People:
- Any landlord can demote or disable the others.
- A landlord who's removed can keep a tenant's statement, if they first sent that tenant's waiting invitation to an address of their own. So check the addresses under People when you remove one.
- An address can't be changed once its invitation is accepted, or to one that has an account. So a second tenancy that was added under a mistyped address stays there once it has a payment.
- Anyone can take another person's name, and payments' histories show each author's current name.

A statement with about a thousand payments for fees and 24 waiting reports can take several seconds to open, and slows the overview as much. On a phone, a long home's name or a link in a reason can run off the screen.

## Putting it online
Stet's pages are experimental. For a hosting service, run `stet release --verify --target x86_64-linux-gnu` and then `stet deploy docker`, which adds a Dockerfile and out/backup. Ship everything in out/, and give it these settings. `stet doc DEPLOY BACKUPS` has the rest.
- HOST=0.0.0.0 serves other machines, and PORT is 8080 by default. HOSTS lists the names that people call it by, separated by commas. The server refuses any other, apart from an address or a local name such as localhost.
- STET_BEHIND_PROXY=https says that a proxy in front of it handles TLS. With no proxy, as on a local network, set it to `none`. Passwords and cookies then travel unencrypted.
- DATA is the folder that it saves in, which has to be on a disk that lasts. After the first start, set DATA_THERE=1, so that it won't start empty if that disk is missing. Back it up with `out/backup --from FOLDER --to NEW_FOLDER`, and never with cp.
- ADMIN_EMAIL and ADMIN_PASSWORD add a landlord, and without them nobody can sign in to a new server. Use an address that's yours, since its mail can reset the password. If no landlord can sign in, a new address adds another.
- SMTP is the mail relay's HOST:PORT, and SMTP_LOGIN is user:password@HOST if it needs a login. MAIL_FROM is the sender's address, and SITE_URL is where a mail's links lead. Nobody can be invited, and no tenancy added, while these are missing or invalid. To try the built server without a relay, SMTP=log prints each mail.

## Upgrading
Back up first, since earlier releases can't read all that this one saves. If you've changed a saved type, run `stet accept` before you release.

Saved payments follow today's rules, so more of one may now go to fees, leave a later month short, and draw a fee for it. To undo that, lower its amount for fees by a correction, or waive the new fee. Check any statement that has two payments with fees on one day, or one that paid toward a month which wasn't due yet. Look first at those that are all for fees, as is any that was saved with just a tick and no figure.

If a landlord was removed in the week before the upgrade, look under People for invitations to be one, since earlier releases left those open.

## For programmers
NOTES.md has the rules in full, and AGENTS.md says where things are.

The page uses Stet's data tables and widgets, with three exceptions. Months, credits, charges and waiting reports aren't data tables, since they hold sentences and have one useful order, and a data table would print just one page of them. People is the starter's list. The picker of a tenancy is a Combobox and not a SearchableSelect, since the form has to know the choice to name its fees.
