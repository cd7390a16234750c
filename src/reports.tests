import test_tabs { css }
import server/scenarios { wait }
import ./helpers { day, figures, fill_in, in_month, moved_in, seen, sent, signed_in }
import ./main { play }
import ./payment { ForFees }
import ./statements

test "only the tenant can report or withdraw a payment" with scenarios {
  play(() => {
    ((ann, id), (bo, _), landlord) = (moved_in("ann"), moved_in("bo"), signed_in("admin"))
    reporting = Server.reports.report(id, sent(1_000, "01-02"))
    withdrawing = Server.reports.withdraw(seen(id, 1))
    for call in [reporting, withdrawing] {
      expect bo.send(call) fails e and e.kind is :not_found
      expect landlord.send(call) fails e and e.kind is :forbidden
      ann.send(call)
    }

    expect ann.send(Server.reports.withdraw(seen(id, 1, revision: 1))) fails e
      and e.message == "Only a report that's still waiting can be withdrawn."
  })
}

test "a payment can be dated today, but not tomorrow or in the wrong year" with scenarios {
  play(() => {
    (ann, id) = moved_in("ann")
    expect ann.send(Server.reports.report(id, sent(10, "03-02"))) fails e
      and e.message.contains("hasn't come yet")
    last_year = Transfer { amount: 10, arrived_on: day("2026-01-02") }
    expect ann.send(Server.reports.report(id, last_year)) fails e
      and e.message.contains("Check the year")
    ann.send(Server.reports.report(id, sent(10, "03-01")))
  })
}

test "the server refuses an amount for fees that the form would" with scenarios {
  play(() => {
    (ann, id) = moved_in("ann")
    statuses = ["-1", "0", "550.01", "550"].map(for_fees => {
      transfer = `{"amount":550,"arrived_on":"2027-02-20","for_fees":` + for_fees + "}"
      ann.post("/_calls/reports/report", "\{\"tenancy_id\":\"{id}\",\"transfer\":{transfer}}")
        .status()
    })

    expect statuses == [400, 400, 400, 200]
  })
}

test "the same money isn't reported twice by mistake" with scenarios {
  play(() => {
    (ann, id) = moved_in("ann")
    ann.send(Server.reports.report(id, sent(250, "01-08")))
    expect ann.send(Server.reports.report(id, sent(250, each("01-03", "01-08", "01-13")))) fails e
      and e.code == "lookalike"
    ann.send(Server.reports.report(id, sent(250, "01-15")))
    ann.send(Server.reports.report(id, sent(250, "01-08"), is_separate: true))
  })
}

test "a tenant can have only so many reports waiting" with scenarios {
  play(() => {
    (ann, id) = moved_in("ann")
    reporting = Server.reports.report(id, sent(1, "01-02"), is_separate: true)
    for _ in 0..24 { ann.send(reporting) }
    expect ann.send(reporting) fails e and e.message.contains("24 reports waiting")
    ann.send(Server.reports.withdraw(seen(id, 3)))
    ann.send(reporting)
  })
}

test "a tenant who keeps reporting and withdrawing has to wait a day" with scenarios {
  play(() => {
    (ann, id) = moved_in("ann")
    reporting = Server.reports.report(id, sent(1, "01-02"))
    for number in 1..=10 {
      ann.send(reporting)
      ann.send(Server.reports.withdraw(seen(id, number)))
    }

    expect ann.send(reporting) fails e and e.message.contains("again in a day")
    wait(25h)
    ann.send(reporting)
  })
}

// ## Through the page

test "a tenant is told which fee a report would clear, and still owes it for now"
    with scenarios, test_tabs {
  play(() => {
    tab = moved_in("ann").0.open_tab("/")
    tab.click("Report a payment")
    expect tab.value("Amount") == "1000.00" and tab.is_visible("No late fee would change.")
    fill_in(tab, "1000", "01-06")
    expect tab.texts(css(".fee-changes li"))
      == ["The $50.00 fee for January 2027 would be removed."]
    tab.click("Send report")
    expect in_month(tab, "01", ".hopeful").size == 1 and in_month(tab, "02", ".hopeful").is_empty()
    expect figures(tab)[0] == "$3,100.00"
  })
}

test "a report of just what's owed includes the fees, unless the tenant says not"
    with scenarios, test_tabs {
  play(() => {
    ((ann, id), box, declines) =
      (moved_in("ann"), "This includes money for fees and charges", each(false, true))
    tab = ann.open_tab("/")
    tab.click("Report a payment")
    expect not tab.is_checked(box)
    tab.type("Amount", "3100")
    if declines { tab.click(box) }
    tab.click("Send report")
    expect ann.send(Server.statements.statement(id)).payments[0].latest.transfer.for_fees
      == if declines { none } else { some(100) }
  })
}

test "the form and the terms say when a later month comes before fees" with scenarios, test_tabs {
  play(() => {
    tab = moved_in("ann").0.open_tab("/")
    tab.click("Terms")
    expect tab.texts(css(".points li"))[4..] == [
      "To pay a fee or a charge, say how much of your payment is for fees and charges. Rent that's due still comes first.",
      "That amount goes to a later month ahead of fees and charges only if the rest of the payment pays part of that month, and that amount is enough to finish it. So a payment that's all for fees and charges never puts a later month first.",
      "Fees and charges are paid oldest first. A charge never draws a fee.",
      "A credit counts as if its month's rent had always been that much lower.",
    ]
    tab.click("Report a payment")
    expect tab.texts(css("form .hint"))[0].contains(
      "So does a later month, if the payment's rent pays part of it and the amount for fees and charges can finish it."
    )
  })
}

test "the form suggests the unpaid fees or the whole payment, until a figure is typed"
    with scenarios, test_tabs {
  play(() => {
    ((ann, id), field) = (moved_in("ann"), "Amount for fees and charges")
    tab = ann.open_tab("/")
    tab.click("Report a payment")
    expect not tab.is_visible(field)
    tab.click("This includes money for fees and charges")
    expect tab.value(field) == "100.00"
    tab.type("Amount", "70")
    expect tab.value(field) == "70.00"

    tab.type(field, "25")
    tab.type("Amount", "550")
    tab.click("Send report")
    expect ann.send(Server.statements.statement(id)).payments[0].latest.transfer
      == sent(550, "03-01", for_fees: 25)
  })
}

test "the amount for fees is from a cent up to the whole payment" with scenarios, test_tabs {
  play(() => {
    (ann, id) = moved_in("ann")
    tab = ann.open_tab("/")
    tab.click("Report a payment")
    fill_in(tab, "550", "02-20")
    tab.click("This includes money for fees and charges")
    for (typed, message) in [
      ("0", "Enter at least 0.01 for fees and charges."),
      ("550.01", "The amount for fees and charges can't be more than the payment."),
      ("", "This is required."),
    ] {
      tab.type("Amount for fees and charges", typed)
      tab.click("Send report")
      expect tab.texts(css("form .field-error, form .form-error")) == [message]
      expect ann.send(Server.statements.statement(id)).payments.is_empty()
    }

    allowed: ForFees = each(0.01, 550)
    tab.type("Amount for fees and charges", "{allowed}")
    tab.click("Send report")
    expect ann.send(Server.statements.statement(id)).payments[0].latest.transfer.for_fees == allowed
  })
}

test "a mistake in a report is explained, and what was typed stays" with scenarios, test_tabs {
  play(() => {
    tab = moved_in("ann").0.open_tab("/")
    tab.click("Report a payment")
    fill_in(tab, each("0", "-5"), "01-06")
    tab.click("Send report")
    expect tab.is_visible("Enter an amount from 0.01 to 1,000,000.")
    expect tab.value("Day the money arrived") == "2027-01-06"
  })
}

test "a report is made once, whatever the network does" with scenarios, test_tabs {
  play(() => {
    (ann, id) = moved_in("ann")
    tab = ann.open_tab("/")
    tab.click("Report a payment")
    tab.set_network(each(:lost_request(1), :lost_reply(1), :repeat(5s)))
    tab.click("Send report")
    wait(45s)
    expect ann.send(Server.statements.statement(id)).payments.size == 1
    expect not tab.is_visible("Send report") and not tab.is_visible("Is this a separate payment?")
  })
}

test "a payment that looks like another is saved only if it's said to be separate"
    with scenarios, test_tabs {
  play(() => {
    (ann, id) = moved_in("ann")
    ann.send(Server.reports.report(id, sent(3_050, "03-01")))
    tab = signed_in("admin").open_tab("/tenancies/{id}")
    tab.click("Record a payment")
    fill_in(tab, "3050", "03-01")
    tab.click("This includes money for fees and charges")
    tab.click("Record payment")
    tab.click("Go back")
    expect ann.send(Server.statements.statement(id)).payments.size == 1
    tab.click("Record payment")
    tab.click("Yes, it's separate")
    expect figures(tab)[0] == "$50.00" and in_month(tab, "01", ".status") == ["Fee paid"]
  })
}
