# Notes

## Open questions
None.

## Rules that always hold
Who may see and do what:
- A server is one landlord's business. They can make a partner or an agent a landlord too, and all landlords share all tenancies.
- A visitor sees only the sign-in form. Nobody joins without an invitation.
- Nobody becomes a landlord by an invitation that was waiting when a landlord was disabled or demoted.
- Once an invitation's address is corrected, no link that went to the old address works.
- A landlord sees every statement. Only a landlord adds or changes a tenancy, or changes the settings.
- A tenant sees their own statements, and never anyone else's, even through a payment that has moved between them. A tenancy never passes to another tenant, and nobody is both a tenant and a landlord.
- Only the tenant reports a payment, and they can withdraw a report only while it's waiting.
- Only a landlord confirms, corrects, rejects or moves a payment.
- Only a landlord gives a credit, or adds or cancels a charge.

Rent and payments:
- Every month of a tenancy is charged in full, less its credits, to its one tenant.
- What's owed, less what's paid ahead, is the rent that's due after credits, plus fees and uncancelled charges, less confirmed payments. The spreadsheet ends on that figure.
- A payment counts only while it's confirmed, and it counts once, however often it's confirmed or corrected.
- A payment counts from the day that the money arrived, whenever it was entered. That day is never in the future.
- However it's moved, a payment counts on one statement at most, from the day that it arrived. A move happens on both statements or on neither.
- Money that looks like a payment which has moved away counts on the old statement only once it's said to be separate. That question tells a tenant nothing of another's statement.
- The order in which payments were entered changes no month's figures.
- Money goes to the oldest rent first, and none is made or lost.
- Nothing is ever erased from a payment's history.
- A payment that includes fees or charges says how much of it is for "fees and charges", from a cent up to the whole payment. The rest is rent. These notes call that its amount for fees.
- While there's rent left to pay, no payment gives fees and charges more than it said, whatever is later corrected, rejected or waived.
- A payment today of just what's owed, with the unpaid fees and charges as its figure, leaves nothing owed, whatever else arrived today.
- A correction can't raise the amount for fees above what the tenant reported, which is nothing if they reported only rent. Moving the payment doesn't lift that limit.

Late fees:
- A month is late only if some of its rent hadn't arrived by the end of its last day of grace.
- A month is never late if its rent and all older rent arrived in time, not counting the amounts said to be for fees.
- A month draws at most one late fee.
- An unpaid fee never makes another month late.
- Confirming a new payment never adds a fee.
- A move never adds a fee to the statement that receives the payment.
- A waived fee stays waived.
- A month that's added to a tenancy on or after its due date never draws a fee, even if it had one before the tenancy was ended.
- Once a tenancy has a payment, the terms of a month that's already due never get harsher.
- New terms never leave unpaid any rent of a billed month that confirmed payments and credits have paid in full and that's due in 30 days or fewer. They're refused, with the reason. That covers only months that are billed when the terms change.

Credits and charges:
- A credited month's rent counts as having always been that much lower. With no rent left, it counts as paid and is never late.
- A credit that would take a month's credits past its rent is refused. A credit is never taken back, and never shown or counted as money received.
- A charge is owed from the day that it's added, and never draws a fee. It can be cancelled once, and is never edited, restored or unlisted.
- While there's rent to come, a charge takes nothing that was sent as rent, and nothing that arrived before its day.
- Giving a credit or cancelling a charge never adds a fee or leaves any month shorter.
- An unpaid charge never makes a month late, and adding one changes no month's shortfall or fee that day.

## Other rules
- Rent is due on the same day of each month as the first, or on a shorter month's last day. With 5 days of grace, rent that's due on the 1st is on time through the 6th. Grace is 0 to 30 days.
- While rent is owed and none is overdue, the statement says that it's on time until the first day that any unpaid month's grace ends.
- "Next rent" is the first month that isn't due yet and still has rent to pay, and the list of months ends with it. It's missing only when no billed month is like that.
- Days end at midnight in the landlord's time zone, which is UTC until they choose one. Changing the currency converts nothing.
- A new time zone is refused, until midnight there, if it would turn the day back past a confirmed payment or an uncancelled charge, or past a due date of a tenancy that has payments. A change the other way is allowed, and can end a last day of grace early.
- A fee stands while a report is waiting, and the statement says if confirming the report would remove it.
- A payment that includes fees first pays the rent that was due when it arrived. Its amount for fees goes next to a later month only if the payment's own rent pays part of that month, and that amount is enough to finish it. Then it pays the oldest fees and charges that date from that day or earlier, up to the amount that it said, and the rest is held for later rent.
- A fee dates from the day after its grace ended, and goes before that day's charges, which go in the order added. Fees go by their months, unless an uncancelled charge is dated between them, even when February's grace outlasts March's.
- Of one day's payments, those that are all rent count first, and those that are all for fees last. Otherwise they go by which has less for fees, and then more rent.
- The form ticks the box for fees by itself for a payment of just what's owed, unless that's also what's left of the next rent. It suggests the unpaid fees and charges, or the whole payment if that's less, until another figure is typed. A correction starts from the payment's own figure, if it has one.
- A payment that was saved as including fees, with no figure, counts and is shown as if its whole amount had been entered. If an old correction left that above the tenant's report, it can be kept or lowered, but not raised.
- When a fee is removed or waived, or a charge is cancelled, what was paid for it goes to other fees and charges or to rent. A month whose fee was waived still shows as late.
- Rent can be paid up to 24 months ahead. Rent that's further away isn't rent to come, so money beyond that, or beyond the last month, pays any fees and charges and is then shown as paid ahead. One that's paid that way is owed again when another month comes to be billed and takes the money. There are no refunds or deposits.
- A payment of the same amount as another on its statement, within five days of it, is saved or confirmed only once it's said to be separate. What the other was before any correction counts too, even before a move, if the person who is asked may see that.
- A payment that has moved away raises that question on its old statement as it did before it left, whatever has become of it since. The question says that it was moved, unless it can name a payment that's still there. A payment is never taken for a repeat of itself, as when it's moved back.
- A payment can't be dated more than 180 days before both today and the first rent, though it can keep or go back to a day that it has had. That exception doesn't cover a move, even a move back.
- A landlord can record a payment that wasn't reported, and can later correct it, reject it or confirm it again. Correcting, rejecting and waiving each need a reason, which the tenant sees.
- A landlord can move a confirmed payment to any other tenancy, with a reason like a correction's. The form first names the fees that would come or go on each statement, and says so if two tenants will read the reason.
- A moved payment becomes the next one there, confirmed, with the same amount, day and amount for fees. The limit on its day, and the question whether it's separate, apply as if it were being recorded. It's then like any other, and can be moved on or back. Its history starts from its first statement.
- The old statement lists it as "Moved", with its history up to the move. It no longer counts there, and can't be confirmed, corrected, rejected or moved there again.
- On both statements, a move shows its day, its reason, the other home as it's now called, and the payment's number there.
- When a payment moves between two tenants, a landlord sees all of it. Each tenant sees just what was said on their own statements, and the move's day, author and reason. The other home and its number show as "another tenant's statement".
- A tenant who can sign in is mailed each decision on a payment, and a move once for each of their statements that it touches, with a link and no amounts. A payment's move away or its rejection while that stands, or else its last correction, even one from before it moved there, also stays at the top of their statement for 30 days.
- A tenant who can sign in is also mailed whenever their terms or their last month change, with a link to the statement and no amounts. A save that changes nothing sends nothing.
- A tenant who can sign in is mailed each credit, charge and cancellation too, with a link and no amounts or reasons.
- A credit can be given for any billed month, and its form first names the fees that would go. It counts only while its month is billed. If the rent is lowered below a month's credits, the earliest count first, and the excess goes nowhere unless the rent is raised again.
- A charge can be added to any tenancy, even one that has ended. Credits and charges have a payment's limits on their amounts, and each credit, charge and cancellation needs a reason of up to 200 characters, which the tenant sees.
- A statement lists every credit and charge, with its day and reason, and is printed with them. That includes cancelled charges, and credits that don't count or whose month is beyond the list of months. Unpaid charges are shown apart from late fees, there and in the overview.
- The spreadsheet has each month's agreed rent, and on the same due date each of its credits, as far as that counts. It has each uncancelled charge on its day.
- A tenant can't report while they have 24 reports waiting on that statement, or have withdrawn 10 from it in the last 24 hours.
- A tenancy starts in the last ten years or the coming one, and its first due date can't be changed. It can be deleted only while it has no payments, counting reports of any kind and payments that have moved away.
- A report of any kind, even one that's withdrawn, counts as a payment in fixing the terms of the months that are due, and so does a payment that has moved away. A credit or a charge doesn't, and doesn't prevent deletion. But a month that's credited in full is a paid month, so the 30 days' notice covers it even on a tenancy with no payments.
- New terms last until the next change. Setting them back takes that change away. Starting the next change's terms sooner moves that change, so setting those back then cancels it.
- The Terms tab shows every set of terms, oldest first, with no pages.
- A tenancy's last month can be moved or cleared. Each month that this adds is charged its rent. The form first names those that are already due, and if one of them is short, the statement shows by how much and says why there's no fee. Months that aren't due yet are charged as usual, and so are any that an earlier release added.
- A tenant can have several tenancies, each with its own statement. One that's added for a known address needs that account's name too.
- Disabling or demoting a landlord who has accepted ends every unaccepted invitation to be a landlord, whoever sent it. The page names those people first. They leave the list, and can be invited afresh. Tenants' invitations stay.
- Making someone a landlord before they've accepted ends their link and mails them a new one, so it's refused while they're disabled.
- Nobody can be invited, or invited again, while the mail settings are missing or invalid.
- A landlord can correct the email address of a tenant or another landlord, but only until they've accepted their invitation. They keep their role, and the new address gets a link. An address that someone else has is refused.
