# Rent Book

A rent statement whose late fees follow the day that the money really arrived. A landlord sets each tenancy's rent, days of grace and late fee. Tenants report their payments, and the landlord confirms or corrects them. Both see every month, the payments that covered it, and the shortfall behind any fee. No fee is ever saved, so a payment that's entered late removes one that wasn't deserved.

A landlord can also credit an amount against one month's rent, or add a one-off charge, as for water or damage. Both are under Manage on a statement, which lists them in a tab of their own. A credit counts as if that month's rent had always been lower, and a charge is paid just as a late fee is.

A confirmed payment that's on the wrong statement can be moved, with its history: open it under Payments, and press Move. If the two statements are different tenants', a landlord sees the whole story, and each tenant just their own part and the move's reason.

A payment that includes fees or charges says how much of it is for them, and the rest is rent. A correction can't raise that figure above what the tenant reported. On a payment that a landlord records, the app takes the landlord's word for it.

The form ticks its box for fees and charges by itself for a payment of just what's owed. But when that's also what's left of the next rent, it can't know which is meant. For that amount, suggested or typed, the box stays clear until someone ticks it, and without the tick it's all rent.

    ADMIN_EMAIL=you@example.com ADMIN_PASSWORD=a-long-password stet run

Open http://127.0.0.1:8080 and sign in with those, as the landlord. Adding a tenancy invites its tenant by email, and `stet run` prints that mail with its link. Without the two settings the server still starts, but a new one has nobody who can sign in. A landlord can invite other landlords, and any of them can demote or disable the rest.

NOTES.md has the rules. src/ledger.stet works out the fees, src/state.stet is what's saved, and src/access.stet says who may see it. The page starts in site/src/app.stet.

## How sure is it?
`stet prove --thorough` checks the proofs, and `stet test --thorough --scripts` runs the tests, which need Node 22.15 or later.

The proofs are about the server. They trust Stet's store and its sign-in, and cover only calls that don't panic. Everything that the page and the mail show is only tested.

### The figures on a statement
These are proved for any saved tenancy and payments. Here, a payment's "amount for fees" is the part that was said to be for fees and charges.
- Each month of a tenancy is billed once, up to 24 months ahead, on its agreed terms. Its rent is lowered by its credits, but never below nothing.
- The statement shows every month that's due or has been paid toward, and the next one that has rent to pay.
- Each saved payment counts once, only while it's confirmed, and as it was last corrected.
- A month is never short during its days of grace. After them, it's short by exactly its rent less the payments listed under it that came in time.
- A month that was short draws its one flat fee, unless that's waived or the month was added when it was already due. No other month draws one.
- Whatever fees or charges are unpaid, a month isn't late if its rent and all older rent arrived in time, not counting amounts for fees.
- The earliest money goes to the oldest rent.
- No rent, fee or charge gets more than its amount. Rent gets nothing until older rent is paid in full, and fees and charges wait their turn in the order that NOTES.md gives.
- Each charge is listed as it was saved, and is owed less the payments listed under it. A cancelled one takes no money and isn't owed.
- While any billed month has rent left to pay, fees and charges get no more of a payment than its amount for fees, and no charge takes money that arrived before its day. Within that limit, they get what they were owed on the payment's day, as far as the rent that comes first leaves enough.\*
- No money is made: a payment's parts never add up to more than it does. None is lost: all of it goes to rent, fees or charges while any is unpaid.\*
- What's owed, less what's paid ahead, is the rent that's due, plus fees and uncancelled charges, less confirmed payments. Neither figure is negative, and nobody owes rent while money is paid ahead.\* The balances in the landlord's overview follow the same rule, and the spreadsheet's rows add up to the same sum.
- Confirming a new payment never adds a fee. Nor does a move, on the statement that receives it.
- Giving a credit or cancelling a charge never adds a fee or leaves a month shorter. Adding a charge changes no month's shortfall or fee that day.
- Paying just what's owed clears it, whatever else arrived that day, if the payment arrives today and its amount for fees is the unpaid fees and charges.\*

\* The starred sentences suppose that no confirmed payment or uncancelled charge is dated after today.

Only tested:
- Which day today is, in the landlord's time zone.
- That the order of entry changes no month's figures, that a waiver or easier terms never leave a month shorter, and that a charge which has had no money changes no shortfall on a later day.
- The lists of payments, credits and terms, each payment's history as it's shown, and the note that a waiting report would clear a fee.
- Which fees a form says would come or go, the rest of the overview, and the spreadsheet's separate rows and running balance.

### What can be saved
These are proved of every change that the server makes, and checked again before it's saved:
- Only a landlord confirms, rejects or moves a payment, and never their own. Only the tenant reports one, and they can withdraw it only while it's waiting.
- A payment's history only grows, and its amount for fees isn't raised above the tenant's report, even after a move. A landlord can still reject it and record a new one with any amount for fees.
- A move happens on both statements or on neither. The payment arrives confirmed, with the same amount, day and amount for fees. On the old statement it's marked as moved, and never counts or changes again.
- No payment is confirmed for a day in the future.
- Only a landlord changes a tenancy, the settings or someone else's name. A tenancy never passes to another tenant, and its payments are that tenant's.
- A waived fee stays waived. A tenancy with payments is neither deleted nor given harsher terms for a month that's due.
- A credit is never changed or taken back. A charge is dated the day that it's added, and never changes except to be cancelled, once. Both go only if their whole tenancy is deleted.
- When a tenancy is extended or reopened, the months that this adds never draw a fee if they're already due. A new tenancy that starts in the past does draw fees for its past months.

Those go by the time zone at the time of the change, and say nothing of what an older release saved. That a new zone can't turn the day back past a due date, a payment or a charge is only tested.

These are proved of each action:
- A report, a withdrawal, a landlord's decision, a waiver, a credit, a charge, a cancellation or a new last month saves just what was asked, and changes no other payment or tenancy.
- A move changes just that payment on its two statements, gives it the next number on the new one, and leaves the total of all confirmed payments as it was.
- New terms never leave unpaid any rent of a month that's paid in full and due in 30 days or fewer. That goes by the payments that are confirmed and the months that are billed at that moment.
- A payment that looks like a confirmed one on its statement, or like another that has moved away from it, isn't reported, recorded, confirmed or moved there until it's said to be separate. Nor is a new or moved one that looks like a waiting report. "Looks like" means the same amount within five days, as the other payment stands or ever stood on that statement. Comparing with what it was on an earlier statement is only tested.

Beyond that, only the landlord can tell that two payments are the same money.

### What's accepted
- A tenant can report a payment that's dated from the first rent through today, if they say that it's separate. That's proved only while every payment on the statement is confirmed or rejected, and is only tested once one is waiting, withdrawn or moved away.
- A landlord can confirm any waiting or rejected payment as it stands. They can move a confirmed one to any other tenancy whose first rent was due by the payment's day. Both are refused if it's dated after today, or looks like another and hasn't been called separate. A payment that's moved back isn't taken for another.
- A credit is accepted just when its month is billed and has that much rent left. A charge is always accepted, and a cancellation just when that charge exists and isn't cancelled.

The last two rules are proved only for a tenancy that the landlord is allowed to change. That they're allowed to change every tenancy, even one that has ended, is only tested. So is when any other change is accepted, how old a payment may be, which months new terms cover, and what adding or renaming a tenancy saves.

### Privacy
- What a tenant is sent never depends on anyone else's tenancies or payments. That's proved, in src/privacy.stet, of the replies and refusals for a statement, a preview, the spreadsheet, their list of tenancies, the overview, their profile, a report and a withdrawal.
- All other code, apart from the store's own rules, has to open a saved tenancy or payment through one function. That's proved to open it only for its tenant or a landlord.

When a payment moves between two tenants, its amount, day and amount for fees, and the move's day, author and reason, are on both statements. That neither tenant is sent the other tenancy's id or the payment's number there is only tested. The proof also leaves out other people's names, mail, and how long a reply takes.

### Only tested
The rest of NOTES.md is only tested. That includes:
- A payment counts once through races, lost replies and crashes. A credit, a charge or a move whose reply is lost is saved once.
- Nobody is both a tenant and a landlord, and removing a landlord ends the invitations to be one.
- Correcting an invitation's address ends every link that went to the old one, and is refused once it has been accepted.

The ledger is compared with a slow model on generated terms, charges and payments. So is the whole server, on generated reports, decisions, waivers, credits, charges, cancellations, moves and restarts, and on generated invitations, corrected addresses and changes of role. Generated requests look for a panic.

The access test prints a note that the overview shows a tenant nothing of their own. That's intended, and the test still fails if it shows them another's.

## The page's parts
Its tables are extra/data_table, and its dialogs, tabs, menu, toasts, and pickers of a time zone and a tenancy are Stet's widgets. The months, the credits, the charges and the waiting reports aren't data tables, since each holds sentences and a varying number of lines, and they have just one useful order. Every credit and charge has to be printed too, where a data table would print one page of them. People is the starter's list. The picker of a tenancy is a Combobox and not a SearchableSelect, since the form has to know the choice to name its fees.

## Putting it online
Stet's pages are experimental. `stet accept` records the saved types, so run it after they change. Earlier releases can't read all the tenancies and payments that this one saves, so back up before you upgrade.

Saved payments follow today's rules, so more of one may now go to fees, leave a later month short, and draw a fee for it. To undo that, lower the payment's amount for fees by a correction, or waive the new fee. After an upgrade, check any statement that has:
- A confirmed payment with fees that paid toward a month which wasn't due yet on its day. Earlier releases put any later month that it could pay in full before fees. Look first at those that are all for fees, as is any that was saved with just a tick and no figure.
- Two payments with fees on one day, which earlier releases applied by which had more rent in it, or in the order that they were entered.

If a landlord was removed in the week before the upgrade, look under People for invitations to be one, since earlier releases left those open.

For a hosting service, run `stet release --verify --target x86_64-linux-gnu` and then `stet deploy docker`, which adds a Dockerfile and out/backup. Ship everything in out/, and give it these settings. `stet doc DEPLOY BACKUPS` has the rest.
- HOST=0.0.0.0 serves other machines, and PORT is 8080 by default. HOSTS lists the names that people call it by, separated by commas, such as notes.example.com or a router's nas.lan or nas.fritz.box. The server refuses any other, apart from an address or a local name such as localhost.
- STET_BEHIND_PROXY=https says that a proxy in front of it handles TLS. With no proxy, as on a local network, set it to `none`. Passwords and cookies then travel unencrypted.
- DATA is the folder that it saves in, which has to be on a disk that lasts. After the first start, set DATA_THERE=1, so that it won't start empty if that disk is missing. Back it up with `out/backup --from FOLDER --to NEW_FOLDER`, and never with cp.
- ADMIN_EMAIL and ADMIN_PASSWORD add a landlord. Use an address that's yours, since its mail can reset the password. If no landlord can sign in, a new address adds another.
- SMTP is the mail relay's HOST:PORT, and SMTP_LOGIN is user:password@HOST if it needs a login. MAIL_FROM is the sender's address, and SITE_URL is where a mail's links lead. No tenancy can be added until mail can be sent. To try the built server without a relay, SMTP=log prints each mail.
