import calls { Seen }
import test_tabs { css }
import server/scenarios { TestClient, wait }
import ../share/money { Amount, Money }
import ./decisions
import ./helpers {
  end_with, fallen_behind, figures, fill_in, having_paid, in_month, month_of, moved_in, new_tenancy,
  record, seen, sent, signed_in, usual_terms,
}
import ./main { play }
import ./reports
import ./tenancies { NewTenancy }
import ./tenancy { GraceDays, Terms }

test "a tenant sees what's owed, and each month with the payments that covered it"
    with scenarios, test_tabs {
  play(() => {
    tab = fallen_behind().0.open_tab("/")
    expect figures(tab) == [
      "$1,075.00",
      "On time until Mar 6",
      "$1,000.00",
      "$75.00",
      "2 fees charged in all",
      "$1,000.00",
      "Due Apr 1, 2027",
    ]
    expect tab.texts(css(".month h2"))
      == ["April 2027", "March 2027", "February 2027", "January 2027"]
    expect tab.texts(css(".month .badge")) == ["Upcoming", "Due", "Paid late", "Paid late"]
    expect in_month(tab, "01", ".heading small") == ["Due Jan 1, grace until Jan 6"]
    expect in_month(tab, "01", ".entry > span") == ["Rent", "$1,000.00", "$600.00", "$400.00"]
    expect in_month(tab, "01", ".payment")
      == ["Payment #1, arrived Jan 3, 2027", "Payment #2, arrived Feb 1, 2027"]
    expect in_month(tab, "01", ".details small")
      == ["Confirmed Mar 1, but in time", "Part of $1,000.00", "26 days too late"]
    expect in_month(tab, "03", ".entry > span")
      == ["Rent", "$1,000.00", "Still to pay", "$1,000.00"]
    expect tab.attribute(css("[data-month='2027-01'] .bar .late"), "style")?.contains("40%") == true
  })
}

test "each fee shows the shortfall behind it" with scenarios, test_tabs {
  play(() => {
    tab = fallen_behind().0.open_tab("/")
    expect in_month(tab, "01", ".verdict span") == ["$400.00 short on Jan 6", "Late fee $50.00"]
    expect in_month(tab, "01", ".shortfall p")[1..] == [
      "By the end of that day, $600.00 of this month's $1,000.00 had arrived.",
      "Payment #3 paid $25.00 of the fee on Feb 10, 2027.",
    ]
    expect in_month(tab, "02", ".shortfall p")[1].ends_with("Older rent had taken $400.00 first.")
    expect tab.texts(css(".shortfall .status"))
      == ["$50.00 of the fee is unpaid", "$25.00 of the fee is unpaid"]
  })
}

test "a payment on the last day of grace is drawn as in time" with scenarios, test_tabs {
  play(() => {
    ((ann, id), landlord) = (moved_in("ann"), signed_in("admin"))
    landlord.send(Server.decisions.record(id, sent(700, "01-06")))
    landlord.send(Server.decisions.record(id, sent(300, "01-07")))
    tab = ann.open_tab("/")
    expect in_month(tab, "01", ".details small")
      == ["Confirmed Mar 1, but in time", "1 day too late"]
    expect tab.attribute(css(".bar .late"), "style")?.contains("30%") == true
  })
}

test "a fee appears when the last day of grace ends, and not before" with scenarios, test_tabs {
  play(() => {
    (ann, _) = fallen_behind()
    wait(134h + 50m)  // It's now about 23:50 on March 6.
    tab = ann.open_tab("/")
    expect in_month(tab, "03", ".badge") == ["Due"]
    wait(15m)
    expect in_month(tab, "03", ".verdict span") == ["$1,000.00 short on Mar 6", "Late fee $50.00"]
    expect figures(tab)[..2] == ["$1,125.00", "$1,000.00 of rent is overdue"]
  })
}

// Returns a tenancy whose January is paid, and whose grace changes from March.
fn with_new_grace(
  landlord: TestClient,
  first_due: Str,
  grace: GraceDays,
  new_grace: GraceDays,
) -> Text {
  january = sent(1_000, first_due)
  id = landlord.send(Server.tenancies.add(NewTenancy {
    ..new_tenancy("ann"),
    first_due: january.arrived_on,
    terms: Terms { ..usual_terms, grace_days: grace },
  }))

  agreement = Seen.of(landlord.send(Server.statements.statement(id)).agreement)
  new_terms = Terms { ..usual_terms, grace_days: new_grace }
  landlord.send(Server.tenancies.set_terms(agreement, month_of(3), new_terms))
  landlord.send(Server.decisions.record(id, january))
  id
}

test "what's owed is on time only until March's grace ends, though February's runs longer"
    with scenarios, test_tabs {
  play(() => {
    landlord = signed_in("admin")
    id = with_new_grace(landlord, "01-01", 30, 0)
    expect figures(landlord.open_tab("/tenancies/{id}"))[..2]
      == ["$2,000.00", "On time until Mar 1"]
  })
}

// Only February is short enough for its grace to outlast the next month's.
test "rent is said to be on time until just the day before any is overdue"
    with scenarios, test_tabs {
  set_time_limit(2m)
  (first_due, grace, new_grace) = (each("01-01", "01-04"), each(28, 29, 30), each(0, 1, 5))
  play(() => {
    landlord = signed_in("admin")
    id = with_new_grace(landlord, first_due, grace, new_grace)
    var promises = List<Text>()  // one for each day from March 1
    while landlord.send(Server.statements.statement(id)).balance.overdue_rent == 0 {
      tab = landlord.open_tab("/tenancies/{id}")
      promises.push(figures(tab)[1])
      tab.close()
      wait(24h)
    }

    expect promises.size > 0
    for promise in promises { expect promise == "On time until Mar {promises.size}" }
  })
}

test "money that's paid ahead is shown against the next rent" with scenarios, test_tabs {
  play(() => {
    (ann, id) = moved_in("ann")
    record(id, sent(3_250, "01-01"))
    expect figures(ann.open_tab("/")) == [
      "$0.00",
      "Rent is up to date",
      "$0.00",
      "$250.00 is paid ahead",
      "$0.00",
      "None charged",
      "$750.00",
      "Due Apr 1, 2027",
    ]
  })
}

test "the next rent is the first that's still to pay, and the form suggests it"
    with scenarios, test_tabs {
  (paid, next): (Amount, Str) = each((4_000, "1,000.00"), (4_200, "800.00"))
  play(() => {
    _ = having_paid([sent(paid, "01-01")])
    tab = signed_in("ann").open_tab("/")
    expect tab.is_visible("Next rent") and figures(tab)[6..] == ["${next}", "Due May 1, 2027"]
    expect tab.texts(css(".month h2"))[..2] == ["May 2027", "April 2027"]
    tab.click("Report a payment")
    expect tab.value("Amount") == next.replace(",", "")
  })
}

test "there's no next rent once the last month is paid" with scenarios, test_tabs {
  play(() => {
    end_with(having_paid([sent(4_000, "01-01")]), month_of(4))
    tab = signed_in("ann").open_tab("/")
    expect tab.is_visible("$1,000.00 is paid ahead") and not tab.is_visible("Next rent")
  })
}

test "a link to another tenant's statement shows nothing of it" with scenarios, test_tabs {
  play(() => {
    (_, id) = fallen_behind()
    tab = moved_in("bo").0.open_tab("/tenancies/{id}")
    expect tab.is_visible("We couldn't find that tenancy.")
      and not tab.received_text().contains("ann's flat")
  })
}

test "the payments are listed newest first, with where each one went" with scenarios, test_tabs {
  play(() => {
    (ann, id) = fallen_behind()
    ann.send(Server.reports.report(id, sent(70, "01-20")))
    tab = ann.open_tab("/")
    tab.click("Payments")
    expect tab.texts(css("tbody td")).chunks(5).list().map(cells => cells.join(" | ")) == [
      "Feb 10, 2027 | Confirmed | Jan 2027 fee, Feb 2027 rent | #3 | $425.00",
      "Feb 1, 2027 | Confirmed | Jan 2027 rent, Feb 2027 rent | #2 | $1,000.00",
      "Jan 20, 2027 | Waiting |  | #4 | $70.00",
      "Jan 3, 2027 | Confirmed | Jan 2027 rent | #1 | $600.00",
    ]
  })
}

test "a tenant is told of a correction, and can read the payment's history"
    with scenarios, test_tabs {
  play(() => {
    ((ann, id), landlord) = (moved_in("ann"), signed_in("admin"))
    ann.send(Server.reports.report(id, sent(1_000, "01-02")))
    landlord.send(Server.decisions.confirm(seen(id, 1), sent(1_000, "01-02")))
    (office, home) = (landlord.open_tab("/tenancies/{id}"), ann.open_tab("/"))
    expect home.count(css(".alert")) == 0
    for tab in [office, home] {
      tab.click("Payments")
      tab.click("Open payment #1")
    }

    office.click("Correct")
    fill_in(office, "100", "01-02")
    expect office.is_visible("January 2027 would draw a $50.00 fee.")
    office.type("Reason, which the tenant will see", "A zero too many")
    office.click("Confirm as corrected")
    wait(3s)
    expect home.texts(css(".history p")) == [
      "Reported as $1,000.00 on Jan 2, 2027",
      "Confirmed",
      "Corrected to $100.00 on Jan 2, 2027",
    ]
    expect not home.is_visible("Correct") and not home.is_visible("Withdraw")
    home.click("Close")
    expect home.is_visible("Payment #1: Corrected to $100.00 on Jan 2, 2027. “A zero too many”")
  })
}

test "a correction is still pointed out once its payment has been rejected and confirmed again"
    with scenarios, test_tabs {
  play(() => {
    ((ann, id), landlord, less) = (moved_in("ann"), signed_in("admin"), sent(100, "01-02"))
    ann.send(Server.reports.report(id, sent(1_000, "01-02")))
    landlord.send(Server.decisions.confirm(seen(id, 1), less, note: "A zero too many"))
    landlord.send(Server.decisions.reject(seen(id, 1, revision: 1), "It bounced"))
    landlord.send(Server.decisions.confirm(seen(id, 1, revision: 2), less))
    expect ann.open_tab("/").texts(css(".alert"))
      == ["Payment #1: Corrected to $100.00 on Jan 2, 2027. “A zero too many”"]
  })
}

type Step = correct | reject | confirm | wait_15_days
type Steps = List<Step> where it.size <= 8

test "for 30 days, a tenant is warned of the rejection or the correction that stands" (steps: Steps)
    with scenarios, test_tabs {
  set_time_limit(2m)
  play(() => {
    (ann, id) = moved_in("ann")
    var transfer = sent(1_000, "01-02")
    ann.send(Server.reports.report(id, transfer))

    // Each warning is kept as its reason and the day that it was given.
    var today = 0, correction: (Text, Int)? = none, rejection: (Text, Int)? = none
    for i, step in steps {
      landlord = signed_in("admin")
      payment = copy landlord.send(Server.statements.statement(id)).payments[0]
      (version, reason) = (Seen.of(payment.version), "Step {i}")
      match step {
        :correct => {
          transfer = Transfer { ..transfer, amount: transfer.amount - Money(1) }
          landlord.send(Server.decisions.confirm(version, transfer, note: reason))
          correction = (reason, today)
          rejection = none
        }
        :reject => if payment.latest.status is not :rejected {
          landlord.send(Server.decisions.reject(version, reason))
          rejection = (reason, today)
        }
        :confirm => if payment.latest.status is not :confirmed {
          landlord.send(Server.decisions.confirm(version, transfer))
          rejection = none
        }
        :wait_15_days => {
          wait(15 * 24h)
          today += 15
        }
      }

      tab = signed_in("ann").open_tab("/")
      warnings = tab.texts(css(".alert"))
      tab.close()
      if (rejection else correction) is some((why, given_on)) and today - given_on <= 30 {
        expect warnings.size == 1 and warnings[0].ends_with("“{why}”")
      } else {
        expect warnings.is_empty()
      }
    }
  })
}

test "both sides see the amount for fees on a waiting report and in its history"
    with scenarios, test_tabs {
  play(() => {
    (ann, id) = moved_in("ann")
    ann.send(Server.reports.report(id, sent(550, "02-20", for_fees: 50)))
    (office, home) = (signed_in("admin").open_tab("/tenancies/{id}"), ann.open_tab("/"))
    for tab in [office, home] {
      expect tab.texts(css(".report small"))[0].ends_with(" · includes $50.00 for fees and charges")
    }

    office.click("Correct")
    office.type("Reason, which the tenant will see", "As we agreed")
    office.type("Amount for fees and charges", "100")
    office.click("Confirm as corrected")
    expect office.texts(css(".field-error"))
      == ["The tenant reported 50.00 for fees and charges, so you can't raise it above that."]
    office.type("Amount for fees and charges", "25")
    office.click("Confirm as corrected")
    wait(3s)
    for tab in [office, home] {
      tab.click("Payments")
      tab.click("Open payment #1")
      expect tab.texts(css(".history p")) == [
        "Reported as $550.00 on Feb 20, 2027, including $50.00 for fees and charges",
        "Corrected to $550.00 on Feb 20, 2027, including $25.00 for fees and charges",
      ]
    }
  })
}
