// The payment form's box for fees and charges, and the amount that goes with it.
import test_tabs { css }
import server/scenarios { wait }
import ../share/money { Money }
import ./decisions
import ./helpers {
  charge, day, fill_in, having_paid, moved_in, owed_and_ahead, owing_a_fee, paid_up, record, sent,
  shown, signed_in,
}
import ./main { play }
import ./payment { ForFees }
import ./reports
import ./statements

const fees_box = "This includes money for fees and charges"

const fees_field = "Amount for fees and charges"

// ## When the box ticks itself

test "a report of just what's owed includes the fees, unless the tenant says not"
    with scenarios, test_tabs {
  play(() => {
    ((ann, id), declines) = (moved_in("ann"), each(false, true))
    tab = ann.open_tab("/")
    tab.click("Report a payment")
    expect not tab.is_checked(fees_box)
    tab.type("Amount", "3100")
    if declines { tab.click(fees_box) }
    tab.click("Send report")
    expect ann.send(Server.statements.statement(id)).payments[0].latest.transfer.for_fees
      == if declines { none } else { some(100) }
  })
}

test "a payment of just what's owed is ticked for fees and charges, and clears them"
    with scenarios, test_tabs {
  (march_paid_on, unpaid): (Str, Str) = each(("03-01", "80.00"), ("03-09", "130.00"))
  play(() => {
    id = having_paid([sent(2_000, "01-01"), sent(1_000, march_paid_on)], today: "03-10")
    charge(id, 80)
    tab = signed_in("admin").open_tab("/tenancies/{id}")
    tab.click("Record a payment")
    expect not tab.is_checked(fees_box)
    tab.type("Amount", unpaid)
    expect tab.value(fees_field) == unpaid
    tab.click("Record payment")
    expect owed_and_ahead(id) == (0, 0)
  })
}

test "next month's rent isn't marked as for charges just because that's what's owed"
    with scenarios, test_tabs {
  ticks_it = each(false, true)
  play(() => {
    id = paid_up()
    charge(id, 1_000)
    wait(20 * 24h)
    (office, home) =
      (signed_in("admin").open_tab("/tenancies/{id}"), signed_in("ann").open_tab("/"))
    office.click("Record a payment")
    home.click("Report a payment")
    for tab in [office, home] {
      expect tab.value("Amount") == "1000.00" and not tab.is_checked(fees_box)
    }

    office.click("Cancel")
    if ticks_it { home.click(fees_box) }
    home.click("Send report")
    wait(3s)
    office.click("Confirm")
    for tab in [office, home] { tab.close() }
    wait(8 * 24h)
    statement = shown(id)
    expect statement.today == day("2027-04-07")
    expect (statement.months[3].standing, statement.balance.charges, statement.balance.owed)
      == if ticks_it { (:overdue, 0, 1_050) } else { (:on_time, 1_000, 1_000) }
  })
}

test "the box follows the amount, until someone ticks it themselves" with scenarios, test_tabs {
  play(() => {
    id = owing_a_fee()
    tab = signed_in("ann").open_tab("/tenancies/{id}")
    tab.click("Report a payment")
    tab.type("Amount", "50")
    expect tab.is_checked(fees_box)
    tab.type("Amount", "1000")
    expect not tab.is_checked(fees_box)

    tab.click(fees_box)
    for amount in ["50", "1050"] {
      tab.type("Amount", amount)
      expect tab.is_checked(fees_box)
    }
  })
}

test "no amount ticks the box in a correction, and a report of rent has no box"
    with scenarios, test_tabs {
  play(() => {
    id = owing_a_fee()
    tab = signed_in("admin").open_tab("/tenancies/{id}")
    for step in ["Payments", "Open payment #3", "Correct"] { tab.click(step) }
    tab.type("Amount", "50")
    expect not tab.is_checked(fees_box)

    signed_in("ann").send(Server.reports.report(id, sent(50, "03-10")))
    waiting = signed_in("admin").open_tab("/")
    waiting.click("Correct")
    expect waiting.is_visible("Amount") and not waiting.is_visible(fees_box)
  })
}

// These are in quarters of a month's rent, so that what's owed is often just the next rent.
type QuartersPaid = Int where 8 <= it <= 17
type QuartersOwed = Int where 1 <= it <= 5

test "the box ticks itself just for what's owed, and never for a sum that may be the next rent" (
  paid: QuartersPaid,
  debts: QuartersOwed,
  has_fee: Bool,
  is_landlord: Bool,
) with scenarios, test_tabs {
  set_time_limit(2m)
  play(() => {
    (_, id) = moved_in("ann")
    record(id, sent(Money(250) * paid, if has_fee { "01-10" } else { "01-01" }))
    charge(id, Money(250) * debts - if has_fee { 50 } else { 0 })
    (owed, next_rent) = (max(0, 12 - paid) + debts, 4 - max(0, paid - 12) % 4)

    tab = signed_in(if is_landlord { "admin" } else { "ann" }).open_tab("/tenancies/{id}")
    tab.click(if is_landlord { "Record a payment" } else { "Report a payment" })
    expect not tab.is_checked(fees_box)  // What's suggested is always rent.
    for typed in [debts, owed, next_rent] {
      tab.type("Amount", "{250 * typed}")
      expect tab.is_checked(fees_box) == (typed == owed and typed != next_rent)
    }
  })
}

// ## The amount for fees

test "the form suggests the unpaid fees or the whole payment, until a figure is typed"
    with scenarios, test_tabs {
  play(() => {
    (ann, id) = moved_in("ann")
    tab = ann.open_tab("/")
    tab.click("Report a payment")
    expect not tab.is_visible(fees_field)
    tab.click(fees_box)
    expect tab.value(fees_field) == "100.00"
    tab.type("Amount", "70")
    expect tab.value(fees_field) == "70.00"

    tab.type(fees_field, "25")
    tab.type("Amount", "550")
    tab.click("Send report")
    expect ann.send(Server.statements.statement(id)).payments[0].latest.transfer
      == sent(550, "03-01", for_fees: 25)
  })
}

test "the amount for fees is from a cent up to the whole payment" with scenarios, test_tabs {
  play(() => {
    (ann, id) = moved_in("ann")
    tab = ann.open_tab("/")
    tab.click("Report a payment")
    fill_in(tab, "550", "02-20")
    tab.click(fees_box)
    for (typed, message) in [
      ("0", "Enter at least 0.01 for fees and charges."),
      ("550.01", "The amount for fees and charges can't be more than the payment."),
      ("", "This is required."),
    ] {
      tab.type(fees_field, typed)
      tab.click("Send report")
      expect tab.texts(css("form .field-error, form .form-error")) == [message]
      expect ann.send(Server.statements.statement(id)).payments.is_empty()
    }

    allowed: ForFees = each(0.01, 550)
    tab.type(fees_field, "{allowed}")
    tab.click("Send report")
    expect ann.send(Server.statements.statement(id)).payments[0].latest.transfer.for_fees == allowed
  })
}

test "a correction starts from the payment's own amount for fees, or else the unpaid fees"
    with scenarios, test_tabs {
  play(() => {
    ((ann, id), landlord) = (moved_in("ann"), signed_in("admin"))
    landlord.send(Server.decisions.record(id, sent(2_550, "02-20", for_fees: 30)))
    tab = landlord.open_tab("/tenancies/{id}")
    for step in ["Payments", "Open payment #1", "Correct"] { tab.click(step) }
    expect tab.value(fees_field) == "30.00"
    tab.click(fees_box)
    tab.type("Reason, which the tenant will see", "It was all rent")
    tab.click("Confirm as corrected")
    expect ann.send(Server.statements.statement(id)).balance.fees == 100

    for step in ["Correct", fees_box] { tab.click(step) }
    expect tab.value(fees_field) == "100.00"
  })
}

test "a correction suggests the unpaid charges too" with scenarios, test_tabs {
  play(() => {
    id = paid_up()
    charge(id, 80)
    tab = signed_in("admin").open_tab("/tenancies/{id}")
    for step in ["Payments", "Open payment #3", "Correct"] { tab.click(step) }
    tab.click(fees_box)
    expect tab.value(fees_field) == "80.00"
  })
}

test "the preview follows the amount for fees" with scenarios, test_tabs {
  play(() => {
    (_, id) = moved_in("ann")
    wait(7 * 24h)
    tab = signed_in("admin").open_tab("/tenancies/{id}")
    tab.click("Record a payment")
    fill_in(tab, "2550", "02-20")
    record(id, sent(500, "03-01"))
    tab.click(fees_box)
    expect tab.texts(css(".fee-changes li")) == ["No late fee would change."]
    tab.type(fees_field, "50")
    expect tab.texts(css(".fee-changes li")) == ["The $50.00 fee for March 2027 would be removed."]
  })
}

test "the form and the terms say when a later month comes before fees" with scenarios, test_tabs {
  play(() => {
    tab = moved_in("ann").0.open_tab("/")
    tab.click("Terms")
    expect tab.texts(css(".points li"))[4..] == [
      "To pay a fee or a charge, say how much of your payment is for fees and charges. Rent that's due still comes first.",
      "That amount goes to a later month ahead of fees and charges only if the rest of the payment pays part of that month, and that amount is enough to finish it. So a payment that's all for fees and charges never puts a later month first.",
      "Fees and charges are paid oldest first. A charge never draws a fee.",
      "A credit counts as if its month's rent had always been that much lower.",
    ]
    tab.click("Report a payment")
    expect tab.texts(css("form .hint"))[0].contains(
      "So does a later month, if the payment's rent pays part of it and the amount for fees and charges can finish it."
    )
  })
}
