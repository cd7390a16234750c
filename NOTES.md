# Notes

## Open questions
None.

## Rules that always hold
Who may see and do what:
- A server is one landlord's business. They can make a partner or an agent a landlord too, and all landlords see and share all tenancies.
- A visitor sees only the sign-in form. Nobody joins without an invitation.
- Nobody becomes a landlord by an invitation that was waiting when a landlord was disabled or demoted.
- Once an invitation's address is corrected, no link that went to the old address works.
- A tenant sees their own statements, and never anyone else's, even through a payment that has moved between them or the question about it. A tenancy never passes to another tenant, and nobody is both a tenant and a landlord.
- Only the tenant reports a payment, and they can withdraw a report only while it's waiting.
- Only a landlord decides on a payment or moves it, adds or changes a tenancy, waives a fee, gives a credit, adds or cancels a charge, or changes the settings or someone else's name.

Rent and payments:
- Every month of a tenancy is billed in full, less its credits, to its one tenant.
- What's owed, less what's paid ahead, is the rent that's due after credits, plus fees and uncancelled charges, less confirmed payments. The spreadsheet ends on that figure.
- A payment counts only while it's confirmed. It counts once and on one statement, however often it's confirmed, corrected or moved. A move happens on both statements or on neither.
- A payment counts from the day that the money arrived, which is never in the future. The order in which payments were entered changes no month's figures.
- Money goes to the oldest rent first, and none is made or lost.
- Nothing is ever erased from a payment's history.
- Money that has a lookalike on its statement, even one that has moved away, is saved there only once it's said to be separate.
- A payment's amount for fees is nothing, or from a cent up to the whole payment, and the rest is rent. While there's rent left to pay, fees and charges get no more of it than that, whatever is later corrected, rejected or waived.
- A correction can't raise the amount for fees above what the tenant reported, even after a move. That's nothing if they reported only rent.
- A payment today of just what's owed, with the unpaid fees and charges as its amount for fees, leaves nothing owed, whatever else arrived today.

Late fees and terms:
- A month is late only if some of its rent hadn't arrived by the end of its last day of grace. It's never late if its rent and all older rent arrived in time, not counting amounts for fees.
- A month draws at most one late fee, and an unpaid fee or charge never makes a month late.
- Confirming a new payment never adds a fee, and nor does a move on the statement that receives it.
- A waived fee stays waived.
- A month that's added to a tenancy on or after its due date never draws a fee, even if it had one before the tenancy was ended.
- Once a tenancy has a payment, the terms of a month that's already due never get harsher.
- New terms never leave unpaid any rent of a billed month that confirmed payments and credits have paid in full and that's due in 30 days or fewer. They're refused, with the reason.

Credits and charges:
- A credited month's rent counts as having always been that much lower. With no rent left, it counts as paid and is never late.
- A credit that would take a month's credits past its rent is refused. A credit is never changed or taken back, and never shown or counted as money received.
- A charge is owed from the day that it's added, and never draws a fee. It can be cancelled once, and is never edited, restored or unlisted.
- While there's rent to come, a charge takes nothing that arrived before its day.
- Giving a credit or cancelling a charge never adds a fee or leaves any month shorter. Adding a charge changes no month's shortfall or fee that day.

## Other rules
Days and terms:
- Rent is due on the same day of each month as the first, or on a shorter month's last day. Grace is 0 to 30 days, and with 5, rent that's due on the 1st is on time through the 6th.
- Days end at midnight in the landlord's time zone, which is UTC until they choose one. A new zone is refused, until midnight there, if it would turn the day back past a confirmed payment, an uncancelled charge, or a due date of a tenancy that has payments. A change the other way can end a last day of grace early.
- A tenancy starts in the last ten years or the coming one, and its first due date can't be changed. One that starts in the past draws fees for its past months.
- New terms last until the next change. Setting them back takes that change away. Starting the next change's terms sooner moves that change, so setting those back then cancels it.
- A tenancy's last month can be changed or cleared, and each month that this adds is billed. The form first names those that are already due, and if one of them is short, the statement shows by how much and says why there's no fee.

Where the money goes:
- A payment with an amount for fees first pays the rent that was due when it arrived. That amount goes next to a later month only if the payment's own rent pays part of that month, and the amount is enough to finish it. Then it pays the oldest fees and charges that date from that day or earlier, and the rest is held for later rent.
- A fee dates from the day after its grace ended, and goes before that day's charges, which go in the order added. Fees go by their months, unless an uncancelled charge is dated between them, even when February's grace outlasts March's.
- Of one day's payments, those that are all rent count first, and those that are all for fees last. Otherwise they go by which has less for fees, and then more rent.
- When a fee is removed or waived, or a charge is cancelled, what was paid for it goes to other fees and charges or to rent.
- Rent is billed up to 24 months ahead. Money beyond that, or beyond the last month, pays any fees and charges and is then shown as paid ahead. One that's paid that way is owed again when another month comes to be billed and takes the money.
- A payment that was saved as including fees, with no figure, counts and is shown as all for fees. If an old correction left that above the tenant's report, it can be kept or lowered, but not raised.

Entering a payment:
- A landlord can record a payment that wasn't reported, with any amount for fees, and can later correct it, reject it or confirm it again.
- A correction, rejection, move, waiver, credit, charge or cancellation needs a reason of up to 200 characters, which the tenant sees.
- A payment can't be dated more than 180 days before both today and the first rent. It can keep or go back to a day that it has had, but that doesn't cover a move, even a move back.
- A tenant can't report while they have 24 reports waiting on that statement, or have withdrawn 10 from it in the last 24 hours.
- "Is this a separate payment?" is asked of money that's reported, recorded, confirmed or moved, if its day is allowed and the statement has a lookalike. That's another payment of the same amount within five days, as it stands or as it was before any correction that the person asked may see. It has to be confirmed, or have moved away, whatever has become of it since, or else be waiting, though a waiting one doesn't hold up a confirmation. The question names the first that's still there, or else the first that has moved. A payment is never its own lookalike, as when it's moved back.
- The box for fees ticks itself for a new payment of just what's owed, unless that's also what's left of the next rent, and stays as it's put once someone ticks or clears it. The form suggests the unpaid fees and charges, or the whole payment if that's less, until another figure is typed. A correction starts from the payment's own figure, if it has one.

Moves:
- A confirmed payment can be moved to any other tenancy. The form first names the fees that would come or go on each statement, and says so if two tenants will read the reason. The payment becomes the next one there, confirmed, with the same amount, day and amount for fees, and can be moved on or back. The old statement lists it as "Moved", and nothing more can be done to it there.
- A moved payment's history runs from its first statement, and on an old one stops at the move. A move shows its day, author and reason, the other home as it's now called, and the payment's number there. Between two tenants, each sees only what was said on their own statements, and the other home and number show as "another tenant's statement".

Credits and charges:
- A credit can be given for any billed month, and its form first names the fees that would go. It counts only while its month is billed. If the rent is lowered below a month's credits, the earliest count first, and the excess goes nowhere unless the rent is raised again.
- A charge can be added to any tenancy, even one that has ended. Credits and charges have a payment's limits on their amounts, but don't count as payments in fixing the terms or preventing deletion.

What a statement shows:
- While rent is owed and none is overdue, it says that it's on time until the first day that any unpaid month's grace ends.
- "Next rent" is the first billed month that isn't due yet and still has rent to pay, and the list of months ends with it.
- A fee stands while a report is waiting, and the statement says if confirming the report would remove it. A month whose fee was waived still shows as late.
- A payment's move away or its rejection while that stands, or else its last correction, even one from before it moved there, stays at the top of the tenant's statement for 30 days.
- It lists every credit and charge, with its day and reason, and is printed with them. That includes those that are cancelled, don't count, or are beyond the list of months. Unpaid charges are shown apart from late fees, there and in the overview.
- The Terms tab shows every set of terms, oldest first, with no pages.
- The spreadsheet goes by day. It has each month's agreed rent, and on the same due date each of its credits, as far as that counts. It has each fee, uncancelled charge and confirmed payment on its day.

People and mail:
- A tenant who can sign in is mailed each decision on a payment, each credit, charge and cancellation, and each change to their terms or last month. A move is mailed once for each of their statements that it touches. A mail has a link to the statement and no amounts or reasons, and a save that changes nothing sends none.
- A tenant can have several tenancies, each with its own statement. One that's added for a known address needs that account's name too.
- Disabling or demoting a landlord who has accepted ends every waiting invitation to be a landlord, whoever sent it. The page names those people first. They leave the list, and can be invited afresh.
- Making someone a landlord before they've accepted ends their link and mails them a new one, so it's refused while they're disabled.
- Until a tenant or a landlord accepts their invitation, any landlord can correct its address. They keep their role, and the new address gets a link.
