# Reviews

## 2027-01-08, after moving a payment was added

Two bugs, both after a move. Rent is 1,000, with 5 days of grace and a fee of 50, unless a case says otherwise.

### Bugs
1. **Money that has been moved can be entered again where it was, and counts twice with no question.**
   - Input: the ticket's case 1, which moves the garage's #2 (1,000 on February 1) to the flat. Ann reports 1,000 on February 1 on the garage again, and the landlord presses Confirm. Or a landlord records it there.
   - Right answer: "Is this a separate payment?", which she's asked before the move. NOTES.md requires that for "a payment of the same amount as another on its statement, within five days of it", and the garage still lists #2. Unlike a rejected payment, that money still counts, and SPEC.md says that a payment counts once.
   - What it did: nobody was asked. The flat is paid up and the garage has 1,000 paid ahead, from the same 1,000.
2. **A month gives the day of a move as the day that its payment was confirmed.** This one is small, and no figure is wrong.
   - Input: the flat is paid through February. On March 1, Ann reports 1,000 for that day on the garage, and it's confirmed that day. On March 10, it's moved to the flat.
   - Right answer: no note of a late confirmation. The payment's own history says "Confirmed, Landlord, Mar 1, 2027".
   - What it did: the flat's March says "Confirmed Mar 10, but in time".

### For the owner to decide
Each of these follows README.md or NOTES.md, and could hurt someone. I ran them all.

Moves:
- **A wrong move can't always be moved back.** 100 arrives on March 1 for a garage that starts on September 1. On September 8 it's moved to the flat by mistake. Moving it back and recording it afresh are both refused with "Check the year", and the garage owes its rent and a fee.
- **A wrong move locks the tenancy that received it,** even once it's moved back. A new tenancy whose rent was mistyped as 100 can then be neither corrected for the months that are due nor deleted.
- **Fees that were paid on the wrong statement stay owed.** The form has no box for fees where none is unpaid, so on the garage Ann can only report the ticket's case 4 as 1,050 of rent. After the move, the flat owes a fee of 50 and has 50 paid ahead, and a correction is refused.
- **Both tenants read a move's reason.** "Ann at Flat reported this" reached Bo as typed. The form does warn of it. This is the open question in NOTES.md.

Fees:
- **A landlord can get around the tenant's amount for fees.** With December's fee unpaid, 1,000 of rent arrives on December 30. Rejecting it and recording it as all for fees leaves January 50 short, with a fee of its own.
- **A landlord can get around the 30 days' notice.** With 200 paid toward a rent of 100 that's due tomorrow, reject the payment, raise the rent to 250, and confirm it again. The month then draws a fee. So does a paid March, if on January 31, 2028 the tenancy is ended with February, raised and reopened.
- **Ending a tenancy too early and reopening it removes its fees for good.** Three fees went that way.
- **A paid fee can come back.** 27,100 on March 1 pays two fees and every billed month. On April 1 those fees are owed again, beside 23,100 paid ahead.
- **A new time zone can end a day of grace.** At noon UTC on March 6, choosing Pacific/Kiritimati drew March's fee at once.

Other:
- **A landlord who's removed can keep a tenant's statement.** Max sends a waiting tenant's invitation again, to another address of his own. After he's disabled, he accepts it and opens that statement.
- **A charge that's typed twice is owed twice,** with no question. And a tenancy with no payments can be deleted from a view that's older than its charges, which takes them with it.

### What else I tried, and found right
- About 16,000 random changes on the built server, 1,766 of them moves, among two tenants' tenancies. Previews matched what was saved, histories were whole, and spreadsheets ended on the balance. No tenant's statement had the other's name, home, notes or ids. No waiver, credit, charge or easier terms left a month shorter.
- A visitor and another tenant, 100 races of two moves with a rejection and a correction, and a move that was sent again after the server was killed.
- Blank and 200-character reasons, extreme numbers and dates, forms that went stale or were reloaded, and a page left open overnight.
- 302 ten-year tenancies, two of them paid weekly, whose overview took 0.2 s. With 1,040 payments for fees and 24 waiting reports on one statement, it and the overview each took 6.6 s on a busy machine.

On a phone, long text is untidy. A long home runs out of the Move picker and the tenant's menu, and a link in a reason makes the statement scroll sideways.
