import test_tabs { css }
import server/scenarios { kill, start, wait }
import ../share/money { Money }
import ./account
import ./decisions
import ./helpers {
  agreed, day, end_with, figures, having_paid, id_of, in_month, mails_from, managing, month_of,
  moved_in, new_tenancy, owed, record, sent, signed_in, usual_terms,
}
import ./main { play }
import ./people
import ./reports
import ./statements

test "a tenant is invited with their first tenancy, and keeps their account for a second"
    with scenarios, test_tabs {
  play(() => {
    ((ann, _), _, landlord) = (moved_in("ann"), moved_in("bo"), signed_in("admin"))
    _ = landlord.send(Server.tenancies.add(NewTenancy { ..new_tenancy("ANN"), home: "Garage" }))
    tab = ann.open_tab("/")
    expect tab.texts(css("nav a")) == ["Garage", "ann's flat"]
      and tab.texts(css("h1")) == ["Garage"]
    tab.click("ann's flat")
    expect tab.texts(css("h1")) == ["ann's flat"]
    expect ann.send(Server.account.me()).name == "ann"
  })
}

test "a tenancy doesn't go to another tenant because their address was entered by mistake"
    with scenarios {
  play(() => {
    (ann, _) = moved_in("ann")
    adding = Server.tenancies.add(NewTenancy { ..new_tenancy("ann"), name: "Bo" })
    expect signed_in("admin").send(adding) fails e and e.message.contains("belongs to ann")
    expect ann.send(Server.tenancies.mine()).size == 1
  })
}

test "nobody is both a tenant and a landlord" with scenarios {
  play(() => {
    landlord = signed_in("admin")
    expect landlord.send(Server.tenancies.add(new_tenancy("admin"))) fails e
      and e.message.contains("a landlord's address")
    _ = landlord.send(Server.tenancies.add(new_tenancy("ann")))
    expect landlord.send(Server.people.set_role(id_of(landlord, "ann"), :landlord)) fails e
      and e.message.contains("A tenant can't be a landlord")
    expect landlord.send(Server.people.invite("ann", "ann@example.com", :landlord)) fails e
      and e.message.contains("A tenant can't be a landlord")
  })
}

test "a tenancy's tenant can't be deleted" with scenarios {
  play(() => {
    landlord = signed_in("admin")
    _ = landlord.send(Server.tenancies.add(new_tenancy("ann")))
    expect landlord.send(Server.people.withdraw(id_of(landlord, "ann"))) fails e
      and e.message == "They have a tenancy. Delete that first."
  })
}

test "a tenancy that starts in a mistyped year is refused, and invites nobody" with scenarios {
  play(() => {
    landlord = signed_in("admin")
    mistyped = NewTenancy { ..new_tenancy("ann"), first_due: day(each("0027-01-01", "2207-01-01")) }
    expect landlord.send(Server.tenancies.add(mistyped)) fails e and e.message.contains("ten years")
    expect landlord.send(Server.people.list()).size == 1
  })
}

test "once there's a payment, the terms of a month that's due can only be eased" with scenarios {
  play(() => {
    ((ann, id), landlord) = (moved_in("ann"), signed_in("admin"))
    ann.send(Server.reports.report(id, sent(1, "01-02")))
    for harsher in [
      Terms { ..usual_terms, rent: 1_000.01 },
      Terms { ..usual_terms, grace_days: 4 },
      Terms { ..usual_terms, late_fee: 51 },
    ] {
      expect landlord.send(
        Server.tenancies.set_terms(agreed(ann, id), month_of(3), harsher)
      ) fails e and e.message.contains("can only be eased")
      landlord.send(Server.tenancies.set_terms(agreed(ann, id), month_of(4), harsher))
    }

    expect owed(ann, id) == 3_100
    landlord.send(Server.tenancies.set_terms(agreed(ann, id), month_of(2), Terms {
      ..usual_terms,
      rent: 900,
    }))

    expect owed(ann, id) == 2_900
  })
}

test "until there's a payment, a mistyped rent can be raised, but not from a page that's behind"
    with scenarios {
  play(() => {
    ((ann, id), landlord) = (moved_in("ann"), signed_in("admin"))
    as_it_was = agreed(ann, id)
    landlord.send(Server.tenancies.set_terms(as_it_was, month_of(1), Terms {
      ..usual_terms,
      rent: 1_200,
    }))

    expect landlord.send(Server.tenancies.set_terms(as_it_was, month_of(1), usual_terms)) fails e
      and e.code == "changed_elsewhere"
    expect owed(ann, id) == 3_700
  })
}

test "a tenancy can't end before it began, or be deleted once it has a payment" with scenarios {
  play(() => {
    ((ann, id), landlord) = (moved_in("ann"), signed_in("admin"))
    ann.send(Server.reports.report(id, sent(1, "01-02")))
    (agreement, too_early) = (agreed(ann, id), YearMonth { year: 2026, month: 12 })
    expect landlord.send(Server.tenancies.set_last_month(agreement, too_early)) fails e
      and e.message == "Choose one of this tenancy's months."
    expect landlord.send(Server.tenancies.delete(agreement)) fails e
      and e.message.contains("ended but not deleted")
  })
}

test "reopening a tenancy charges rent for the months that are due, but never a fee"
    with scenarios {
  play(() => {
    id = having_paid([sent(1_000, "01-01")])
    end_with(id, month_of(1))
    expect mails_from(() => end_with(id, none)) == 1
    expect owed(signed_in("ann"), id) == 2_000

    wait(37 * 24h)
    statement = signed_in("ann").send(Server.statements.statement(id))
    expect statement.today == day("2027-04-07") and statement.balance.owed == 3_050
    expect statement.months[1..4].map(it => (it.shortfall, it.fee))
      == [(1_000, 0), (1_000, 0), (1_000, 50)]
  })
}

test "what was paid for a fee goes to rent, once its month has been ended and added again"
    with scenarios {
  play(() => {
    ((ann, id), landlord) = (moved_in("ann"), signed_in("admin"))
    for transfer in [sent(1_000, "01-01"), sent(1_050, "02-10", for_fees: 50)] {
      landlord.send(Server.decisions.record(id, transfer))
    }

    expect owed(ann, id) == 1_000
    end_with(id, month_of(1))
    end_with(id, month_of(3))
    kill()
    start([])
    months = ann.send(Server.statements.statement(id)).months
    expect months.map(it => (it.fee, it.rent_unpaid)) == [(0, 0), (0, 0), (0, 950)]
  })
}

test "a tenant can't change their own tenancy" with scenarios {
  play(() => {
    (ann, id) = moved_in("ann")
    expect ann.send(Server.tenancies.rename(id, Edit.of("ann's flat", "Mine"))) fails e
      and e.kind is :forbidden
    for call in [
      Server.tenancies.set_terms(agreed(ann, id), month_of(1), Terms { ..usual_terms, rent: 1 }),
      Server.tenancies.set_last_month(agreed(ann, id), month_of(1)),
      Server.tenancies.delete(agreed(ann, id)),
    ] {
      expect ann.send(call) fails e and e.kind is :forbidden
    }
  })
}

// ## Through the page

test "a landlord adds their first tenancy" with scenarios, test_tabs {
  play(() => {
    tab = signed_in("admin").open_tab("/")
    expect tab.is_visible("No tenancies yet") and tab.is_visible("Choose your time zone")
    tab.click("Add a tenancy")
    tab.type("Home", "14 Alder Street")
    tab.type("Tenant's name", "Ann")
    tab.type("Tenant's email", "ann@example.com")
    tab.type("Monthly rent (USD)", "875.50")
    tab.type("First rent is due on", "2027-02-15")
    tab.type("Days of grace", "45")
    tab.type("Late fee (USD)", "35")
    tab.click("Add tenancy")
    expect tab.is_visible("Enter from 0 to 30 days.")

    tab.type("Days of grace", "3")
    tab.click("Add tenancy")
    expect figures(tab)[0] == "$910.50"
    expect in_month(tab, "02", ".verdict span") == ["$875.50 short on Feb 18", "Late fee $35.00"]
  })
}

test "a rise in the rent starts next month, and the tenant sees both terms"
    with scenarios, test_tabs {
  play(() => {
    (ann, id) = moved_in("ann")
    office = managing(id, "Change the terms")
    office.type("Monthly rent", "1075")
    office.click("Save")

    tab = ann.open_tab("/")
    expect figures(tab)[0] == "$3,100.00" and figures(tab)[5] == "$1,075.00"
    expect not tab.is_visible("Manage")
    tab.click("Terms")
    expect tab.texts(css("tbody td")).join(" | ")
      == "January 2027 | $1,000.00 | 5 | $50.00 | April 2027 | $1,075.00 | 5 | $50.00"
  })
}

// The rent is 1,000 in the first month, and rises by 1 in each of the next.
fn rising_monthly(first_due: Date, sets: Int) -> Text {
  (_, landlord) = (moved_in("ann"), signed_in("admin"))
  id = landlord.send(Server.tenancies.add(NewTenancy { ..new_tenancy("ann"), first_due }))
  for n in 1..sets {
    month = (first_due.plus_months(n) else panic("that's this century")).year_month()
    terms = Terms { ..usual_terms, rent: Money(1) * (1_000 + n) }
    landlord.send(Server.tenancies.set_terms(agreed(landlord, id), month, terms))
  }

  id
}

fn terms_shown(name: Str, id: Str) -> List<Text> {
  tab = signed_in(name).open_tab("/tenancies/{id}")
  tab.click("Terms")
  tab.texts(css("tbody td")).chunks(4).list().map(it => it.join(" | "))
}

test "the Terms tab goes on past 25 sets, to the newest" with scenarios, test_tabs {
  play(() => {
    id = rising_monthly(day("2027-01-01"), 27)
    for reader in ["ann", "admin"] {
      rows = terms_shown(reader, id)
      expect rows.size == 27 and rows[0] == "January 2027 | $1,000.00 | 5 | $50.00"
      expect rows[26] == "March 2029 | $1,026.00 | 5 | $50.00"
    }

    tab = signed_in("ann").open_tab("/tenancies/{id}")
    for step in ["Terms", "From", "From"] { tab.click(step) }
    expect tab.count(css("tbody tr")) == 27 and tab.texts(css("tbody td"))[0] == "March 2029"
  })
}

// The most is every month of the last ten years, and of the two that are billed ahead.
test "the Terms tab has every set in order, however many there are" with scenarios, test_tabs {
  set_time_limit(2m)
  sets = each(1, 25, 26, 101, 144)
  play(() => {
    rents = terms_shown("ann", rising_monthly(day("2017-04-01"), sets))
      .map(it => Text(it.split('|').list()[1].trim()))
    expect rents == List.filled_by(sets, n => "${(1_000 + n).with_commas()}.00")
  })
}

test "the tables that are in pages lead on to their last row" with scenarios, test_tabs {
  play(() => {
    landlord = signed_in("admin")
    ids = List.filled_by(26, n => landlord.send(Server.tenancies.add(new_tenancy("t{n}"))))
    for _ in 0..26 {
      landlord.send(Server.decisions.record(ids[0], sent(1, "01-02"), is_separate: true))
    }

    (tenancies, payments) = (landlord.open_tab("/"), landlord.open_tab("/tenancies/{ids[0]}"))
    payments.click("Payments")
    for tab in [tenancies, payments] {
      first_page = tab.texts(css("tbody tr"))
      tab.click("Next page")
      expect Set.of(first_page + tab.texts(css("tbody tr"))).size == 26
    }
  })
}

test "an ended tenancy is charged no more, and shows what was overpaid" with scenarios, test_tabs {
  play(() => {
    (_, id) = moved_in("ann")
    record(id, sent(2_200, "01-01"))
    tab = managing(id, "Set the last month")
    tab.type("Last month", "February 2027")
    tab.click("Save")
    expect tab.texts(css(".month h2")) == ["February 2027", "January 2027"]
    expect tab.is_visible("$200.00 is paid ahead") and not tab.is_visible("Next rent")
    tab.click("Overview")
    expect tab.texts(css("tbody .badge")) == ["Ended"]
  })
}

test "the landlord is told which months would draw no fee, and the statement says why"
    with scenarios, test_tabs {
  play(() => {
    (ann, id) = moved_in("ann")
    end_with(id, month_of(1))
    office = managing(id, "Set the last month")
    told = "This adds rent that's already due, which will never draw a late fee:"
    expect office.count(css("dialog .alert")) == 0
    for (last, months) in [
      ("February 2027", "February 2027"),
      ("June 2027", "February 2027, March 2027"),
      ("None, it runs on", "February 2027, March 2027"),
    ] {
      office.type("Last month", last)
      expect office.texts(css("dialog .alert")) == ["{told} {months}."]
    }

    office.click("Save")
    tab = ann.open_tab("/")
    expect in_month(tab, "01", ".verdict span") == ["$1,000.00 short on Jan 6", "Late fee $50.00"]
    expect in_month(tab, "02", ".verdict span") == ["$1,000.00 short on Feb 6", "No fee"]
    expect in_month(tab, "02", ".shortfall p")[2..]
      == ["This month was added to the tenancy when it was already due, so it draws no late fee."]
    expect tab.texts(css(".month h2"))[0] == "April 2027" and figures(tab)[0] == "$3,050.00"
  })
}

test "a landlord renames a tenancy, and then deletes it" with scenarios, test_tabs {
  play(() => {
    tab = managing(moved_in("ann").1, "Rename the home")
    tab.type("Home", "The loft")
    tab.click("Save")
    expect tab.texts(css("h1")) == ["The loft"]
    tab.click("Manage")
    tab.click("Delete the tenancy")
    tab.click("Delete")
    expect tab.is_visible("No tenancies yet")
  })
}

test "money left after the last rent pays the rest of a fee, in one line"
    with scenarios, test_tabs {
  play(() => {
    ((ann, id), landlord) = (moved_in("ann"), signed_in("admin"))
    landlord.send(Server.tenancies.set_last_month(agreed(ann, id), month_of(1)))
    landlord.send(Server.decisions.record(id, sent(1_050, "01-10", for_fees: 25)))
    expect in_month(ann.open_tab("/"), "01", ".shortfall p")[2..]
      == ["Payment #1 paid $50.00 of the fee on Jan 10, 2027."]
  })
}
