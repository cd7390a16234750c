import test_tabs { css }
import server/scenarios { wait }
import ./helpers { day, figures, fill_in, in_month, moved_in, seen, sent, signed_in }
import ./main { play }
import ./statements

test "only the tenant can report or withdraw a payment" with scenarios {
  play(() => {
    ((ann, id), (bo, _), landlord) = (moved_in("ann"), moved_in("bo"), signed_in("admin"))
    reporting = Server.reports.report(id, sent(1_000, "01-02"))
    withdrawing = Server.reports.withdraw(seen(id, 1))
    for call in [reporting, withdrawing] {
      expect bo.send(call) fails e and e.kind is :not_found
      expect landlord.send(call) fails e and e.kind is :forbidden
      ann.send(call)
    }

    expect ann.send(Server.reports.withdraw(seen(id, 1, revision: 1))) fails e
      and e.message == "Only a report that's still waiting can be withdrawn."
  })
}

test "a payment can be dated today, but not tomorrow or in the wrong year" with scenarios {
  play(() => {
    (ann, id) = moved_in("ann")
    expect ann.send(Server.reports.report(id, sent(10, "03-02"))) fails e
      and e.message.contains("hasn't come yet")
    last_year = Transfer { amount: 10, arrived_on: day("2026-01-02") }
    expect ann.send(Server.reports.report(id, last_year)) fails e
      and e.message.contains("Check the year")
    ann.send(Server.reports.report(id, sent(10, "03-01")))
  })
}

test "the server refuses an amount for fees that the form would" with scenarios {
  play(() => {
    (ann, id) = moved_in("ann")
    statuses = ["-1", "0", "550.01", "550"].map(for_fees => {
      transfer = `{"amount":550,"arrived_on":"2027-02-20","for_fees":` + for_fees + "}"
      ann.post("/_calls/reports/report", "\{\"tenancy_id\":\"{id}\",\"transfer\":{transfer}}")
        .status()
    })

    expect statuses == [400, 400, 400, 200]
  })
}

test "a tenant can have only so many reports waiting" with scenarios {
  play(() => {
    (ann, id) = moved_in("ann")
    reporting = Server.reports.report(id, sent(1, "01-02"), is_separate: true)
    for _ in 0..24 { ann.send(reporting) }
    expect ann.send(reporting) fails e and e.message.contains("24 reports waiting")
    ann.send(Server.reports.withdraw(seen(id, 3)))
    ann.send(reporting)
  })
}

test "a tenant who keeps reporting and withdrawing has to wait a day" with scenarios {
  play(() => {
    (ann, id) = moved_in("ann")
    reporting = Server.reports.report(id, sent(1, "01-02"))
    for number in 1..=10 {
      ann.send(reporting)
      ann.send(Server.reports.withdraw(seen(id, number)))
    }

    expect ann.send(reporting) fails e and e.message.contains("again in a day")
    wait(25h)
    ann.send(reporting)
  })
}

// ## Through the page

test "a tenant is told which fee a report would clear, and still owes it for now"
    with scenarios, test_tabs {
  play(() => {
    tab = moved_in("ann").0.open_tab("/")
    tab.click("Report a payment")
    expect tab.value("Amount") == "1000.00" and tab.is_visible("No late fee would change.")
    fill_in(tab, "1000", "01-06")
    expect tab.texts(css(".fee-changes li"))
      == ["The $50.00 fee for January 2027 would be removed."]
    tab.click("Send report")
    expect in_month(tab, "01", ".hopeful").size == 1 and in_month(tab, "02", ".hopeful").is_empty()
    expect figures(tab)[0] == "$3,100.00"
  })
}

test "a mistake in a report is explained, and what was typed stays" with scenarios, test_tabs {
  play(() => {
    tab = moved_in("ann").0.open_tab("/")
    tab.click("Report a payment")
    fill_in(tab, each("0", "-5"), "01-06")
    tab.click("Send report")
    expect tab.is_visible("Enter an amount from 0.01 to 1,000,000.")
    expect tab.value("Day the money arrived") == "2027-01-06"
  })
}

test "a report is made once, whatever the network does" with scenarios, test_tabs {
  play(() => {
    (ann, id) = moved_in("ann")
    tab = ann.open_tab("/")
    tab.click("Report a payment")
    tab.set_network(each(:lost_request(1), :lost_reply(1), :repeat(5s)))
    tab.click("Send report")
    wait(45s)
    expect ann.send(Server.statements.statement(id)).payments.size == 1
    expect not tab.is_visible("Send report") and not tab.is_visible("Is this a separate payment?")
  })
}
