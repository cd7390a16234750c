import calls { Seen }
import tasks
import test_tabs { css }
import server/scenarios { checkpoint, kill, start, wait }
import ./helpers {
  charge, credit, day, end_with, figures, having_paid, in_month, invited, mails_from, managing,
  month_of, moved_in, owed_and_ahead, paid_up, record, sent, set_rent, sheet_rows, shown, signed_in,
  statuses_at_limits,
}
import ./main { play }
import ./tenancies
import ./waivers

// January was 120 short, and so each month since has been.
fn with_a_repair() -> Text {
  having_paid([sent(880, "01-01"), sent(1_000, "02-01"), sent(1_000, "03-01")], today: "03-10")
}

fn next_rent(id: Str) -> Text? {
  next = try shown(id).months.first_where(it => it.standing is :upcoming)
  "{next.rent_unpaid} on {next.bill.due}"
}

test "a credit removes fees only once it makes up the shortfall" with scenarios {
  play(() => {
    id = with_a_repair()
    expect owed_and_ahead(id) == (270, 0)
    credit(id, 1, 100)
    expect shown(id).months[..3].all(it => it.shortfall == 20 and it.fee == 50)
    expect owed_and_ahead(id) == (170, 0)
    credit(id, 1, 20)
    kill()
    start([])
    expect owed_and_ahead(id) == (0, 0)
  })
}

test "a credit doesn't excuse an earlier month" with scenarios {
  play(() => {
    id = with_a_repair()
    credit(id, 2, 120)
    expect shown(id).months[..3].map(it => it.fee) == [50, 0, 0] and owed_and_ahead(id) == (50, 0)
  })
}

fn with_a_repair_paid_for() -> Text {
  having_paid(
    [sent(880, "01-01"), sent(1_170, "02-01", for_fees: 50), sent(1_000, "03-01")],
    today: "03-10",
  )
}

test "the money that a credit frees moves on, and the credit is no payment" with scenarios {
  play(() => {
    id = with_a_repair_paid_for()
    expect owed_and_ahead(id) == (0, 0)
    credit(id, 1, 120)
    expect shown(id).months.all(it => it.fee == 0) and shown(id).payments.size == 3
    expect owed_and_ahead(id) == (0, 170) and next_rent(id) == "830.00 on 2027-04-01"
  })
}

test "a month that's credited in full takes no more, counts as paid, and isn't late"
    with scenarios {
  play(() => {
    id = paid_up()
    expect credit(id, 4, 1_000.01) fails e
      and e.message == "That month has only 1000.00 of rent left to credit."
    credit(id, 4, 1_000)
    expect credit(id, 4, 0.01) fails e and e.message.contains("only 0.00 of rent left")
    expect next_rent(id) == "1000.00 on 2027-05-01"

    expect set_rent(id, 4, 1_100) fails e and e.message.contains("2027-04-01 is paid in full")
    set_rent(id, 4, 900)
    expect next_rent(id) == "900.00 on 2027-05-01"

    wait(28 * 24h)
    expect shown(id).today == day("2027-04-07") and owed_and_ahead(id) == (0, 0)
    expect shown(id).months[3].standing is :on_time
  })
}

test "a month that's credited in full isn't late, even among months that are" with scenarios {
  play(() => {
    id = having_paid([], today: "03-10")
    credit(id, 2, 1_000)
    expect shown(id).months.map(it => it.standing) == [:overdue, :on_time, :overdue, :upcoming]
    expect owed_and_ahead(id) == (2_100, 0)
  })
}

test "a credit is given, and counts, only while its month is billed" with scenarios {
  play(() => {
    id = paid_up()
    for (year, month) in [(2026, time.Month(12)), (2029, 4)] {
      giving = Server.credits.give(id, YearMonth { year, month }, 1, "Repair")
      expect signed_in("admin").send(giving) fails e and e.kind is :invalid
    }

    end_with(id, month_of(3))
    expect credit(id, 4, 1) fails e and e.message == "Choose one of this tenancy's months."
    credit(id, 3, 700)
    expect owed_and_ahead(id) == (0, 700)
    end_with(id, month_of(2))
    expect owed_and_ahead(id) == (0, 1_000)
    end_with(id, month_of(3))
    expect owed_and_ahead(id) == (0, 700)
  })
}

test "a credit doesn't fix the terms or prevent deletion" with scenarios {
  play(() => {
    id = having_paid([], today: "03-10")
    credit(id, 1, 120)
    set_rent(id, 1, 1_200)
    expect owed_and_ahead(id) == (3_630, 0)
    signed_in("admin").send(Server.tenancies.delete(Seen.of(shown(id).agreement)))
  })
}

test "a credit that's out of range, has no reason or is a tenant's is refused, and not mailed"
    with scenarios {
  play(() => {
    id = having_paid([], today: "03-10")
    set_rent(id, 1, 1_000_000)
    expect mails_from(() => {
      expect signed_in("ann").send(Server.credits.give(id, month_of(1), 1, "Mine")) fails e
        and e.kind is :forbidden
      expect statuses_at_limits("credits/give", "\"id\":\"{id}\",\"month\":\"2027-01\"")
        == [400, 400, 400, 400, 200]
    }) == 1
  })
}

test "the tenant, and nobody else, is mailed each credit, with a link and no amounts"
    with scenarios {
  play(() => {
    (id, _) = (paid_up(), moved_in("bo"))
    since = checkpoint()
    for _ in 0..2 { credit(id, 1, 120, reason: "The 120 repair") }
    wait(10s)
    mail = "Your landlord has given you a credit against your rent.||Your statement is at https://app.example/tenancies/{id}"
    expect since.outgoing_calls("MAIL").map(it => it.body.lines().join("|")) == [mail, mail]
    expect since.outgoing_calls("MAIL ann@example.com").size == 2
  })
}

test "two landlords who credit a month at once don't take it past its rent" with scenarios {
  set_time_limit(2m)
  play(() => {
    (id, lee, (max, _)) = (paid_up(), signed_in("admin"), invited("max", :landlord))
    racers = [
      lee.new_call(Server.credits.give(id, month_of(1), 600, "Repair")),
      max.new_call(Server.credits.give(id, month_of(1), 700, "Repair")),
    ]

    simulate(only: [], () => {
      won = tasks.map_index(racers.size, i => racers[i].send().status() == 200)
      expect won.count(it => it) == 1
      expect owed_and_ahead(id) == (0, if won[0] { 600 } else { 700 })
    })
  })
}

// ## On the statement

test "the spreadsheet has a credit on its month's due date, once that has come" with scenarios {
  play(() => {
    id = with_a_repair_paid_for()
    credit(id, 1, 120)
    credit(id, 4, 30)
    expect sheet_rows(id) == [
      "2027-01-01,Rent for 2027-01,1000.00,1000.00",
      "2027-01-01,Credit for 2027-01 (Repair),-120.00,880.00",
      "2027-01-01,Payment #1,-880.00,0.00",
      "2027-02-01,Rent for 2027-02,1000.00,1000.00",
      "2027-02-01,Payment #2,-1170.00,-170.00",
      "2027-03-01,Rent for 2027-03,1000.00,830.00",
      "2027-03-01,Payment #3,-1000.00,-170.00",
    ]
  })
}

test "credits count only as far as a lowered rent, the earliest first" with scenarios, test_tabs {
  play(() => {
    id = paid_up()
    credit(id, 3, 500, reason: "Boiler")
    credit(id, 3, 300, reason: "Leak")
    credit(id, 3, 100, reason: "Paint")
    set_rent(id, 3, 600)
    expect sheet_rows(id)[4..] == [
      "2027-03-01,Rent for 2027-03,600.00,600.00",
      "2027-03-01,Credit for 2027-03 (Boiler),-500.00,100.00",
      "2027-03-01,Credit for 2027-03 (Leak),-100.00,0.00",
      "2027-03-01,Payment #3,-1000.00,-1000.00",
    ]
    expect owed_and_ahead(id) == (0, 1_000) and next_rent(id) == "200.00 on 2027-05-01"
    expect in_month(signed_in("ann").open_tab("/"), "03", ".details small") == [
      "Only $100.00 counts, since the rent was lowered",
      "Only $0.00 counts, since the rent was lowered",
    ]
  })
}

test "a credited month shows its agreed rent, its credits and the rent that remains"
    with scenarios, test_tabs {
  play(() => {
    id = with_a_repair_paid_for()
    credit(id, 1, 100)
    wait(24h)
    credit(id, 1, 20, reason: "Parts")
    tab = signed_in("ann").open_tab("/")
    expect in_month(tab, "01", ".entry > span").join(" | ")
      == "Agreed rent | $1,000.00 | -$100.00 | -$20.00 | Rent after credits | $880.00 | $880.00"
    expect in_month(tab, "01", ".credit")
      == ["Credit given Mar 10, 2027: “Repair”", "Credit given Mar 11, 2027: “Parts”"]
    expect figures(tab)[3..]
      == ["$170.00 is paid ahead", "$0.00", "None charged", "$830.00", "Due Apr 1, 2027"]
  })
}

test "every credit is listed and printed, even for a month that's far off or no longer billed"
    with scenarios, test_tabs {
  set_time_limit(2m)
  play(() => {
    id = paid_up()
    expect not signed_in("ann").open_tab("/").is_visible("Credits and charges")
    credit(id, 9, 40, reason: "Paint")
    credit(id, 8, 300)
    end_with(id, month_of(8))

    tab = signed_in("ann").open_tab("/")
    expect tab.texts(css("[data-credited]")).is_empty()
    if each(false, true) { tab.set_printing(true) } else { tab.click("Credits and charges") }
    expect tab.texts(css("[data-credited] :is(h3, .badge, .credit, small, .entry > span)")) == [
      "September 2027",
      "Not billed",
      "Credit given Mar 10, 2027: “Paint”",
      "It counts only while its month is billed",
      "-$40.00",
      "August 2027",
      "Agreed rent",
      "$1,000.00",
      "Credit given Mar 10, 2027: “Repair”",
      "-$300.00",
      "Rent after credits",
      "$700.00",
    ]
  })
}

test "the overview expects less rent of a credited month, and counts none as received"
    with scenarios, test_tabs {
  play(() => {
    credit(having_paid([sent(2_100, "01-01")], today: "03-10"), 3, 300)
    expect figures(signed_in("admin").open_tab("/"))[..3] == ["$100.00", "of $700.00", "$600.00"]
  })
}

// ## The form

test "the form names the fees that a credit would remove, and says that it's for good"
    with scenarios, test_tabs {
  play(() => {
    id = with_a_repair()
    tab = managing(id, "Give a credit")
    expect tab.has_text(css("dialog"), "A credit can't be taken back")
    months = tab.texts(css("dialog option"))
    expect months.size == 27 and months.last() == "March 2029" and tab.value("Month") == "2027-03"

    tab.type("Month", "January 2027")
    tab.type("Amount", "100")
    expect tab.texts(css(".preview")) == ["No late fee would change."]
    credit(id, 1, 100)
    tab.type("Amount", "900.01")
    expect tab.texts(css(".preview")) == ["That month has only $900.00 of rent left to credit."]
    tab.type("Amount", "20")
    expect tab.texts(css(".preview li")) == ["January", "February", "March"].map(
      it => "The $50.00 fee for {it} 2027 would be removed."
    )
    expect owed_and_ahead(id) == (170, 0)

    tab.type("Reason, which the tenant will see", "Parts")
    tab.click("Give credit")
    expect figures(tab)[0] == "$0.00" and not tab.is_visible("Give credit")
  })
}

test "the form leaves out a waived fee, and the credit frees what was paid for the others"
    with scenarios, test_tabs {
  play(() => {
    id = with_a_repair()
    signed_in("admin").send(Server.waivers.waive(id, month_of(2), "Ill"))
    charge(id, 80)
    record(id, sent(250, "03-10", for_fees: 130))
    expect owed_and_ahead(id) == (50, 0) and shown(id).balance.charges == 50

    tab = managing(id, "Give a credit")
    tab.type("Month", "January 2027")
    tab.type("Amount", "120")
    expect tab.texts(css(".preview li"))
      == ["January", "March"].map(it => "The $50.00 fee for {it} 2027 would be removed.")
    tab.type("Reason, which the tenant will see", "Repair")
    tab.click("Give credit")
    expect owed_and_ahead(id) == (0, 170)
  })
}

test "a credit is given once, whatever the network does" with scenarios, test_tabs {
  play(() => {
    id = paid_up()
    tab = managing(id, "Give a credit")
    tab.type("Amount", "120")
    tab.type("Reason, which the tenant will see", "Repair")
    tab.set_network(each(:lost_request(1), :lost_reply(1), :repeat(5s)))
    expect mails_from(() => tab.click("Give credit")) == 1
    wait(45s)
    expect owed_and_ahead(id) == (0, 120)
  })
}
