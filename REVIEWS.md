# Reviews

## 2027-01-08, a second look: accounts, mail, terms and upgrades

Two more bugs, and no wrong figure. The code hasn't changed since the review below, so its two bugs are still open. Rent is 1,000, with 5 days of grace and a fee of 50, unless a case says otherwise.

### Bugs
1. **An invited landlord's mistyped address can't be corrected, and the wrong link goes on working.**
   - Input: under People, invite Pat as a landlord at pta@example.com. Before anyone accepts, press "Invite again", enter pat@example.com, and send it.
   - Right answer: the new address gets a link, and the old link ends, as happens for a tenant. NOTES.md lets a landlord "correct someone's email address" until they've accepted, and the form offers it.
   - What it did: it said "You don't have permission to do that", and mailed nobody. The link at pta@example.com was then accepted, and gave a landlord's account with every tenancy. Deleting the invitation and starting afresh does work, but the page doesn't suggest it.
2. **The Terms tab stops after 25 sets of terms, and leaves out the newest without saying so.**
   - Input: a tenancy from January 1, 2017, whose rent changes each January, May and October. In January 2027 it becomes 900. Then set April 2027 to 1,000, with 2 days of grace and a fee of 80. The tenant follows the mail about that change, and opens Terms. A rent that changes monthly gets there in just over two years.
   - Right answer: all 32 sets of terms, or a way to the next page. The mail has no amounts, so that tab is where a tenant learns what has changed.
   - What it did: the list ends with January 2025, at 740 and a fee of 50, as if those terms still stood. There's no count and no next page. The later ones show only if the table is sorted another way.

### For the owner to decide
Each of these follows README.md or NOTES.md, and could hurt someone. I ran them all.

Payments and terms:
- **The form can mark next month's rent as all for fees by itself.** A tenant owes only a charge of 1,000. On March 30, "Report a payment" suggests April's rent of 1,000, and ticks the box for fees since that's also what's owed. Sent as it stands and confirmed, it pays the charge, and April draws a fee.
- **A waiting report doesn't hold the terms.** A tenant has reported 1,000 for rent that's due tomorrow. Before confirming it, the landlord can raise that month to 1,100, with no grace and a fee of 500.
- **A change of terms can undo another, and the form doesn't say so.** With a rise to 1,200 set for June, start it in April and then set April back: June's rise is gone. Or give 10 days of grace from February: in June it's 5 again.
- **A tenant can lock in a mistyped rent.** It was entered as 100, and they report 0.01 and withdraw it. The months that are due can't then be corrected, and the tenancy can't be deleted.
- **Ending a tenancy cancels the credits of later months, with no warning.** A credit of 300 for a repair, given against March, counts for nothing once the last month is February.

People:
- **A statement can be stuck on the wrong address.** Ann's second tenancy is added as ann@exmaple.com, and a payment is recorded. Correcting that is refused, since her real address has an account, and so is deleting the tenancy. Nor can anyone's address be changed once they've accepted, so a tenant who loses their mailbox gets no more notices or password resets.
- **Anyone can take another's name, and histories follow.** Max rejects a payment and renames himself "Landlord", the owner's name, and the rejection then shows as the owner's. A tenant can likewise appear as another tenant, and only they can change it back.

### What else I tried, and found right
- The built server in Chromium: amounts with commas and points in three locales, the forms for terms and the last month while another landlord changes them, Back with a form open, and a session that ends or a landlord who's demoted under an open page. Also printing, the download, the settings, and a statement with 520 payments.
- Mail through an SMTP relay that refuses some addresses, is slow, or is down across a restart. A bad address held up nobody else, 300 mails at once all came, and mail that met an outage came five minutes later.
- Eighteen odd addresses, invitations that were expired, replaced or disabled, and restarts after the first landlord was demoted and disabled.
- Lost and late calls while adding a tenancy, or saying that a payment is separate. Each was saved once.
- Upgrades from two earlier releases (079aff5 and e0d7c90), with random payments and decisions. Histories, terms, balances, sessions and invitations were kept, and the old payments could be confirmed and moved.
- An earlier release on newer data, a second server on the same data, and a data file cut short. Each refused to start.

## 2027-01-08, after moving a payment was added

Two bugs, both after a move. Rent is 1,000, with 5 days of grace and a fee of 50, unless a case says otherwise.

### Bugs
1. **Money that has been moved can be entered again where it was, and counts twice with no question.**
   - Input: the ticket's case 1, which moves the garage's #2 (1,000 on February 1) to the flat. Ann reports 1,000 on February 1 on the garage again, and the landlord presses Confirm. Or a landlord records it there.
   - Right answer: "Is this a separate payment?", which she's asked before the move. NOTES.md requires that for "a payment of the same amount as another on its statement, within five days of it", and the garage still lists #2. Unlike a rejected payment, that money still counts, and SPEC.md says that a payment counts once.
   - What it did: nobody was asked. The flat is paid up and the garage has 1,000 paid ahead, from the same 1,000.
2. **A month gives the day of a move as the day that its payment was confirmed.** This one is small, and no figure is wrong.
   - Input: the flat is paid through February. On March 1, Ann reports 1,000 for that day on the garage, and it's confirmed that day. On March 10, it's moved to the flat.
   - Right answer: no note of a late confirmation. The payment's own history says "Confirmed, Landlord, Mar 1, 2027".
   - What it did: the flat's March says "Confirmed Mar 10, but in time".

### For the owner to decide
Each of these follows README.md or NOTES.md, and could hurt someone. I ran them all.

Moves:
- **A wrong move can't always be moved back.** 100 arrives on March 1 for a garage that starts on September 1. On September 8 it's moved to the flat by mistake. Moving it back and recording it afresh are both refused with "Check the year", and the garage owes its rent and a fee.
- **A wrong move locks the tenancy that received it,** even once it's moved back. A new tenancy whose rent was mistyped as 100 can then be neither corrected for the months that are due nor deleted.
- **Fees that were paid on the wrong statement stay owed.** The form has no box for fees where none is unpaid, so on the garage Ann can only report the ticket's case 4 as 1,050 of rent. After the move, the flat owes a fee of 50 and has 50 paid ahead, and a correction is refused.
- **Both tenants read a move's reason.** "Ann at Flat reported this" reached Bo as typed. The form does warn of it. This is the open question in NOTES.md.

Fees:
- **A landlord can get around the tenant's amount for fees.** With December's fee unpaid, 1,000 of rent arrives on December 30. Rejecting it and recording it as all for fees leaves January 50 short, with a fee of its own.
- **A landlord can get around the 30 days' notice.** With 200 paid toward a rent of 100 that's due tomorrow, reject the payment, raise the rent to 250, and confirm it again. The month then draws a fee. So does a paid March, if on January 31, 2028 the tenancy is ended with February, raised and reopened.
- **Ending a tenancy too early and reopening it removes its fees for good.** Three fees went that way.
- **A paid fee can come back.** 27,100 on March 1 pays two fees and every billed month. On April 1 those fees are owed again, beside 23,100 paid ahead.
- **A new time zone can end a day of grace.** At noon UTC on March 6, choosing Pacific/Kiritimati drew March's fee at once.

Other:
- **A landlord who's removed can keep a tenant's statement.** Max sends a waiting tenant's invitation again, to another address of his own. After he's disabled, he accepts it and opens that statement.
- **A charge that's typed twice is owed twice,** with no question. And a tenancy with no payments can be deleted from a view that's older than its charges, which takes them with it.

### What else I tried, and found right
- About 16,000 random changes on the built server, 1,766 of them moves, among two tenants' tenancies. Previews matched what was saved, histories were whole, and spreadsheets ended on the balance. No tenant's statement had the other's name, home, notes or ids. No waiver, credit, charge or easier terms left a month shorter.
- A visitor and another tenant, 100 races of two moves with a rejection and a correction, and a move that was sent again after the server was killed.
- Blank and 200-character reasons, extreme numbers and dates, forms that went stale or were reloaded, and a page left open overnight.
- 302 ten-year tenancies, two of them paid weekly, whose overview took 0.2 s. With 1,040 payments for fees and 24 waiting reports on one statement, it and the overview each took 6.6 s on a busy machine.

On a phone, long text is untidy. A long home runs out of the Move picker and the tenant's menu, and a link in a reason makes the statement scroll sideways.
