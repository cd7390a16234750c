# Notes

## Open questions
- **How does a fee get paid?** The brief only says that payments go to the oldest rent first. If spare money went to fees by itself, rent that was paid early would be left short, and an unpaid fee would make the next month late. So money goes to a fee only when the payment says that it includes late fees. Any other spare money waits for the next rent.
- **Is there one landlord?** A server is taken to be one landlord's business. They can make a partner or an agent a landlord too, and all landlords share all tenancies.
- **Is a part of a month charged less?** No. Every month of a tenancy is charged in full, and each tenancy has one tenant.

## Rules that always hold
Who may see and do what:
- A visitor sees only the sign-in form. Nobody joins without an invitation.
- A landlord sees every statement. Only a landlord adds or changes a tenancy, or changes the settings.
- A tenant sees their own statements, and never anyone else's. A tenancy never passes to another tenant, and nobody is both a tenant and a landlord.
- Only the tenant reports a payment, and they can withdraw a report only while it's waiting.
- Only a landlord confirms, corrects or rejects a payment.

Payments:
- A payment counts only while it's confirmed, and it counts once, however often it's confirmed or corrected.
- A payment counts from the day that the money arrived, whenever it was entered. That day is never in the future.
- Money goes to the oldest rent first, and none is made or lost.
- Nothing is ever erased from a payment's history.
- A landlord can't put toward fees what a tenant reported as rent.

Late fees:
- A month is late only if some of its rent hadn't arrived by the end of its last day of grace.
- A month draws at most one late fee.
- An unpaid fee never makes another month late.
- Confirming a new payment never adds a fee.
- A waived fee stays waived.
- Once a tenancy has a payment, the terms of a month that's already due never get harsher.

## Other rules
