# Rent Book

A rent statement whose late fees follow the day that the money really arrived. A landlord sets each tenancy's rent, days of grace and late fee. Tenants report their payments, and the landlord confirms or corrects them. Both see every month, the payments that covered it, and the shortfall behind any fee. No fee is ever saved, so a payment that's entered late removes one that wasn't deserved.

A landlord can also credit an amount against one month's rent, or add a one-off charge, as for water or damage. Both are under Manage on a statement, which lists them in a tab of their own. A credit counts as if that month's rent had always been lower, and a charge is paid just as a late fee is.

A confirmed payment that's on the wrong statement can be moved, with its history: open it under Payments, and press Move. If the two statements are different tenants', a landlord sees the whole story, and each tenant just their own part and the move's reason.

A payment that includes fees or charges says how much of it is for them, and the rest is rent. A correction can't raise that figure above what the tenant reported. On a payment that a landlord records, the app takes the landlord's word for it.

    ADMIN_EMAIL=you@example.com ADMIN_PASSWORD=a-long-password stet run

Open http://127.0.0.1:8080 and sign in with those, as the landlord. Adding a tenancy invites its tenant by email, and `stet run` prints that mail with its link. Without the two settings the server still starts, but a new one has nobody who can sign in. A landlord can invite other landlords, and any of them can demote or disable the rest.

NOTES.md has the rules. src/ledger.stet works out the fees, src/state.stet is what's saved, and src/access.stet says who may see it. The page starts in site/src/app.stet.

## How sure is it?
`stet prove --thorough` checks the proofs, and `stet test --thorough --scripts` runs the tests, which need Node 22.15 or later.

**Proved of the statement that the server returns,** for any saved tenancy and payments:
- Each month from the first to the last has one bill, up to 24 months ahead. It has that month's due date and grace, its rent less its credits (but never below nothing), and its fee, or no fee if that was waived or the month was added when it was already due. Every month that's due or has been paid toward is shown, and so is the first that isn't due and has rent to pay.
- Each charge is listed as it was saved, and is owed less the payments listed under it. A cancelled one takes no money and isn't owed.
- Each saved payment counts once, only while it's confirmed, and as it was last corrected.
- A month draws its one flat fee if it was short, and otherwise none. It's never short during its days of grace. After them, it's short by exactly its rent less the payments listed under it that came in time.
- Whatever fees or charges are unpaid, a month isn't late if its rent and all older rent arrived in time, not counting the amounts said to be for fees and charges.
- The earliest money goes to the oldest rent. No rent gets more than its amount, or anything before each older rent is paid in full. The same goes for fees and charges, in the order that NOTES.md gives.
- While any bill has rent left to pay, no payment gives fees and charges more than it said, and no charge takes money that arrived before its day. A payment gives them exactly the least of its figure, what they were owed on its day, and what's left after the rent that comes first.\*
- No money is made: a payment's parts never add up to more than it does. None is lost: all of it goes to rent, fees or charges while any is unpaid.\*
- What's owed, less what's paid ahead, is the rent that's due after credits, plus the fees and uncancelled charges, less the confirmed payments. Neither is negative, and nobody owes rent while money is held ahead.\* That's so of each balance in the landlord's overview too, and the spreadsheet's rows add up to that figure.
- Confirming a new payment never adds a fee, and nor does a move, on the statement that receives it.
- Giving a credit or cancelling a charge never adds a fee or leaves any month shorter. Adding a charge changes no month's shortfall or fee that day.
- A payment today of just what's owed, with the unpaid fees and charges as its figure, leaves nothing owed, if no other payment with fees arrived today.\*

\* The starred sentences suppose that no confirmed payment or uncancelled charge is dated after today.

Which day today is, in the landlord's time zone, is only tested. So is that the order of entry changes no month's figures, and that a waiver or easier terms never leave a month shorter, and that a charge which has had no money changes no month's shortfall on any day. So are the statement's lists of payments and of credits, the history that it shows of a moved payment, its note that a waiting report would clear a fee, which fees a preview names, the rest of the overview, and the spreadsheet's separate rows and its running balance.

**Proved of every change that the server makes,** and checked again before it's saved:
- Only a landlord confirms, rejects or moves a payment, and never their own. Only the tenant reports or withdraws one, and they change it only while it's waiting.
- A payment's history only grows, and its amount for fees isn't raised above the tenant's report, even after a move.
- A move happens on both statements or on neither. The payment was confirmed, and arrives as one new confirmed payment with the same amount, day and amount for fees. Where it left, it's marked as moved and never changes again, so it counts on one statement at most.
- No payment is confirmed for a day in the future.
- Only a landlord changes a tenancy, the settings or someone else's name. A tenancy never passes to another tenant, and its payments are that tenant's.
- A waived fee stays waived. A tenancy with payments is neither deleted nor given harsher terms for a month that's due.
- A credit is never changed or taken back. A charge is dated the day that it's added, and never changes except to be cancelled, once. Both go only if their whole tenancy is deleted.
- A month that's added to a tenancy when it's already due has no fee, and one that has lost its fee that way never gets it back.

These go by the time zone at the time of the change. That a new zone can't turn the day back past a due date, a payment or a charge is only tested. They also say nothing of rows that an older release saved.

**Proved of new terms:** none are saved that would leave unpaid any rent of a month that's paid in full and due in 30 days or fewer. That goes by the credits, the payments that are confirmed and the months that are billed, at that moment. That other terms are accepted, and that the tenant is mailed, are only tested.

**Proved of single calls:** a report, a withdrawal, a decision, a waiver, a credit, a charge or a cancellation saves just what was asked, and changes no other payment or tenancy. So does moving the last month, which takes the fee from just the due months that it adds. Moving a payment changes just its two ends, gives it the next number, and leaves the total of all confirmed payments as it was. A payment that's like a confirmed one on its statement isn't reported, recorded, confirmed or moved there until it's said to be separate, and nor is a new or a moved one that's like a waiting report. That means the same amount within five days, as the other stands or ever stood on a statement that the caller may see. Beyond that, only the landlord can tell that two payments are the same money.

A tenant whose reports have all been decided can make another, if it's dated from the first rent through today and is said to be separate. A landlord can confirm any waiting or rejected payment as it stands, unless it's dated after today or has yet to be called separate. They can move a confirmed one to any other tenancy whose first rent was due by its day, with the same two exceptions. A landlord's credit is accepted just when its month is billed and has that much rent left, a charge always, and a cancellation just when that charge exists and isn't cancelled. When any other change is accepted is only tested. So are how old a payment may be, which months new terms cover, and what adding or renaming a tenancy saves.

**Proved of privacy,** in src/privacy.stet: no reply or refusal that a tenant gets from a statement, a preview, the spreadsheet, their list of tenancies, the overview, their profile, a report or a withdrawal depends on anyone else's tenancies or payments, even one that has moved to or from theirs. Their own end of such a move does hold the other tenancy's id and the payment's number there, and that they're never sent those is only tested. The proof covers only the calls listed there, trusts the sign-in to say who is calling, and says nothing of timing or mail. For all other code, the one function that can open a saved tenancy or payment opens it just for its tenant or a landlord. The access test notes that the overview shows a tenant nothing of their own, which is as it should be. It still fails if the overview shows them another's.

The proofs take Stet's store at its word, and cover only calls that don't panic.

**Only tested:** the rest of NOTES.md, such as that a payment counts once through races, lost replies and crashes, that a credit, a charge or a move whose reply is lost is saved once, that nobody is both a tenant and a landlord, that removing a landlord ends the invitations to be one, and all that the page and the mail show. The ledger is also compared with a slow model on generated terms, charges and payments, and the whole server on generated reports, decisions, waivers, credits, charges, cancellations, moves and restarts, and on generated invitations and changes of role. Generated requests look for a panic.

## The page's parts
Its tables are extra/data_table, and its dialogs, tabs, menu, toasts, and pickers of a time zone and a tenancy are Stet's widgets. The months, the credits, the charges and the waiting reports aren't data tables, since each holds sentences and a varying number of lines, and they have just one useful order. Every credit and charge has to be printed too, where a data table would print one page of them. People is the starter's list. The picker of a tenancy is a Combobox and not a SearchableSelect, since the form has to know the choice to name its fees.

## Putting it online
Stet's pages are experimental. `stet accept` records the saved types, so run it after they change. Earlier releases can't read all the tenancies and payments that this one saves, so back up before you upgrade.

Saved payments follow today's rules, so more of one may now go to fees, leave a later month short, and draw a fee for it. To undo that, lower the payment's amount for fees by a correction, or waive the new fee. After an upgrade, check any statement that has:
- A confirmed payment with fees that paid toward a month which wasn't due yet on its day. Earlier releases put any later month that it could pay in full before fees. Look first at those that are all for fees, as is any that was saved with just a tick and no figure.
- Two payments with fees on one day, which earlier releases applied in the order that they were entered.

If a landlord was removed in the week before the upgrade, look under People for invitations to be one, since earlier releases left those open.

For a hosting service, run `stet release --verify --target x86_64-linux-gnu` and then `stet deploy docker`, which adds a Dockerfile and out/backup. Ship everything in out/, and give it these settings. `stet doc DEPLOY BACKUPS` has the rest.
- HOST=0.0.0.0 serves other machines, and PORT is 8080 by default. HOSTS lists the names that people call it by, separated by commas, such as notes.example.com or a router's nas.lan or nas.fritz.box. The server refuses any other, apart from an address or a local name such as localhost.
- STET_BEHIND_PROXY=https says that a proxy in front of it handles TLS. With no proxy, as on a local network, set it to `none`. Passwords and cookies then travel unencrypted.
- DATA is the folder that it saves in, which has to be on a disk that lasts. After the first start, set DATA_THERE=1, so that it won't start empty if that disk is missing. Back it up with `out/backup --from FOLDER --to NEW_FOLDER`, and never with cp.
- ADMIN_EMAIL and ADMIN_PASSWORD add a landlord. Use an address that's yours, since its mail can reset the password. If no landlord can sign in, a new address adds another.
- SMTP is the mail relay's HOST:PORT, and SMTP_LOGIN is user:password@HOST if it needs a login. MAIL_FROM is the sender's address, and SITE_URL is where a mail's links lead. No tenancy can be added until mail can be sent. To try the built server without a relay, SMTP=log prints each mail.
