import tasks
import test_tabs { BrowserTab, css, role }
import server/scenarios { anonymous, becomes_true, kill, start, wait }
import ./helpers {
  day, figures, fill_in, in_month, invited, moved_in, new_tenancy, owed, seen, sent, signed_in,
}
import ./main { play }
import ./reports
import ./tenancies { NewTenancy }

test "a report counts once it's confirmed, and from the day that the money arrived" with scenarios {
  play(() => {
    (ann, id) = moved_in("ann")
    ann.send(Server.reports.report(id, sent(1_000, "01-02")))
    expect owed(ann, id) == 3_100
    signed_in("admin").send(Server.decisions.confirm(seen(id, 1), sent(1_000, "01-02")))
    expect owed(ann, id) == 2_050
  })
}

test "nobody but a landlord can record, confirm or reject a payment" with scenarios {
  play(() => {
    ((ann, id), (bo, _), money) = (moved_in("ann"), moved_in("bo"), sent(1_000, "01-02"))
    ann.send(Server.reports.report(id, money))
    for call in [
      Server.decisions.record(id, money, is_separate: true),
      Server.decisions.confirm(seen(id, 1), money),
      Server.decisions.reject(seen(id, 1), "No"),
    ] {
      expect ann.send(call) fails e and e.kind is :forbidden
      expect bo.send(call) fails e and e.kind is :forbidden
      expect anonymous().send(call) fails e and e.kind is :signed_out
    }

    expect owed(ann, id) == 3_100
  })
}

test "a payment counts once, however often it's corrected, rejected and confirmed" with scenarios {
  play(() => {
    ((ann, id), landlord) = (moved_in("ann"), signed_in("admin"))
    landlord.send(Server.decisions.record(id, sent(1_000, "01-02")))
    expect landlord.send(Server.decisions.confirm(seen(id, 1), sent(1_000, "01-02"))) fails e
      and e.message.contains("already confirmed")
    expect landlord.send(Server.decisions.confirm(seen(id, 1), sent(900, "01-02"))) fails e
      and e.message == "Tell the tenant why you've changed it."

    landlord.send(Server.decisions.confirm(seen(id, 1), sent(900, "01-02"), note: "A typo"))
    expect owed(ann, id) == 2_200
    landlord.send(Server.decisions.reject(seen(id, 1, revision: 1), "It bounced"))
    expect owed(ann, id) == 3_100
    landlord.send(Server.decisions.confirm(seen(id, 1, revision: 2), sent(900, "01-02")))
    expect owed(ann, id) == 2_200
  })
}

test "a landlord can't confirm the future, turn rent into fees or revive a withdrawn report"
    with scenarios {
  play(() => {
    ((ann, id), landlord) = (moved_in("ann"), signed_in("admin"))
    ann.send(Server.reports.report(id, sent(10, "01-02")))
    expect landlord.send(Server.decisions.record(id, sent(10, "03-02"))) fails e
      and e.message.contains("hasn't come yet")
    expect landlord.send(
      Server.decisions.confirm(seen(id, 1), sent(10, "03-02"), note: "Later")
    ) fails e and e.message.contains("hasn't come yet")
    as_fees = sent(10, "01-02", for_fees: 10)
    expect landlord.send(Server.decisions.confirm(seen(id, 1), as_fees, note: "Fees")) fails e
      and e.message.contains("reported this as rent")

    ann.send(Server.reports.withdraw(seen(id, 1)))
    withdrawn = seen(id, 1, revision: 1)
    for call in [
      Server.decisions.confirm(withdrawn, sent(10, "01-02")),
      Server.decisions.reject(withdrawn, "No"),
    ] {
      expect landlord.send(call) fails e and e.message.contains("withdrawn")
    }
  })
}

test "rent that was sent long before a tenancy began keeps its day, however late it's confirmed"
    with scenarios {
  play(() => {
    ((ann, _), money) = (moved_in("ann"), sent(1_000, "03-01"))
    from_the_fall = NewTenancy { ..new_tenancy("ann"), first_due: day("2027-09-01") }
    id = signed_in("admin").send(Server.tenancies.add(from_the_fall))
    ann.send(Server.reports.report(id, money))
    wait(191 * 24h)  // It's now September 8.

    landlord = signed_in("admin")
    expect owed(landlord, id) == 1_050
    landlord.send(Server.decisions.confirm(seen(id, 1), money))
    expect owed(landlord, id) == 0

    (confirmed, mistyped) =
      (seen(id, 1, revision: 1), Transfer { ..money, arrived_on: day("2026-03-01") })
    expect landlord.send(Server.decisions.confirm(confirmed, mistyped, note: "Oops")) fails e
      and e.message.contains("Check the year")
    landlord.send(Server.decisions.confirm(confirmed, sent(900, "03-01"), note: "Less"))
    expect owed(landlord, id) == 150
  })
}

test "when two landlords and the tenant act on a report at once, just one of them does"
    with scenarios {
  set_time_limit(2m)
  play(() => {
    ((ann, id), lee, (max, _)) = (moved_in("ann"), signed_in("admin"), invited("max", :landlord))
    ann.send(Server.reports.report(id, sent(1_000, "01-02")))
    racers = [
      lee.new_call(Server.decisions.confirm(seen(id, 1), sent(1_000, "01-02"))),
      max.new_call(Server.decisions.confirm(seen(id, 1), sent(900, "01-02"), note: "Less")),
      ann.new_call(Server.reports.withdraw(seen(id, 1))),
    ]

    simulate(only: [], () => {
      won = tasks.map_index(racers.size, i => racers[i].send().status() == 200)
      expect won.count(it => it) == 1
      expect owed(ann, id) == if won[0] { 2_050 } else if won[1] { 2_200 } else { 3_100 }
    })
  })
}

test "a payment is recorded once, even if the server crashes or its disk fails" with scenarios {
  set_time_limit(2m)
  play(() => {
    (ann, id) = moved_in("ann")
    landlord = signed_in("admin").with_header("idempotency-key", "one-payment")
    recording = Server.decisions.record(id, sent(1_000, "01-02"), is_separate: true)
    _ = simulate(() => landlord.post_call(recording))
    landlord.send(recording)
    kill()
    start([])
    landlord.send(recording)
    expect owed(ann, id) == 2_050
  })
}

// ## Through the page

// Ann has reported January's rent. Returns her page and the landlord's, both at her statement.
fn with_a_report() -> (BrowserTab, BrowserTab) {
  (ann, id) = moved_in("ann")
  ann.send(Server.reports.report(id, sent(1_000, "01-02"), note: "Check 41"))
  (ann.open_tab("/"), signed_in("admin").open_tab("/tenancies/{id}"))
}

test "confirming a report takes the undeserved fee off the tenant's open page"
    with scenarios, test_tabs {
  play(() => {
    (ann, landlord) = with_a_report()
    expect landlord.texts(css(".report > *")) == [
      "$1,000.00 on Jan 2, 2027",
      "ann, ann's flat · Payment #1, reported Mar 1 · “Check 41”",
      "The $50.00 fee for January 2027 would be removed.",
    ]
    expect not ann.is_visible("Confirm")

    landlord.set_network(each(:ok, :lost_reply(1), :repeat(5s)))
    landlord.click("Confirm")
    wait(20s)
    expect in_month(ann, "01", ".badge") == ["On time"]
      and in_month(ann, "01", ".shortfall").is_empty()
    expect figures(ann)[0] == "$2,050.00" and figures(landlord) == figures(ann)
  })
}

test "a corrected date keeps the fee, and needs a reason" with scenarios, test_tabs {
  play(() => {
    (_, landlord) = with_a_report()
    landlord.click("Correct")
    fill_in(landlord, "1000", "01-07")
    landlord.click("Confirm as corrected")
    expect landlord.is_visible("Tell the tenant why you've changed it.")
    landlord.type("Reason, which the tenant will see", "It cleared on the 7th")
    landlord.click("Confirm as corrected")
    expect in_month(landlord, "01", ".badge") == ["Paid late"]
      and figures(landlord)[0] == "$2,100.00"
  })
}

test "a report that's marked as not received changes nothing that's owed"
    with scenarios, test_tabs {
  play(() => {
    (ann, landlord) = with_a_report()
    landlord.click("Not received")
    landlord.type("Reason, which the tenant will see", "Not in the bank")
    landlord.click(role(:button, "Mark as not received"))
    expect landlord.count(css(".report")) == 0 and figures(landlord)[0] == "$3,100.00"
    wait(3s)
    expect ann.is_visible("Payment #1: Marked as not received. “Not in the bank”")
  })
}

test "a landlord who confirms just after the tenant withdraws is told so"
    with scenarios, test_tabs {
  play(() => {
    (ann, landlord) = with_a_report()
    landlord.set_network(:late_request(5s))
    landlord.click("Confirm")
    ann.click("Withdraw")
    ann.click("Withdraw it")
    expect becomes_true(
      20s,
      () => landlord.has_text(css("body"), "Someone has just dealt with this payment"),
    )
    wait(10s)  // The request's late copy arrives too.
    expect figures(ann)[0] == "$3,100.00"
  })
}

test "a correction doesn't silently replace one that was made while it was typed"
    with scenarios, test_tabs {
  play(() => {
    ((ann, id), landlord) = (moved_in("ann"), signed_in("admin"))
    landlord.send(Server.decisions.record(id, sent(1_000, "01-02")))
    tab = landlord.open_tab("/tenancies/{id}")
    for step in ["Payments", "Open payment #1", "Correct"] { tab.click(step) }
    fill_in(tab, "800", "01-02")
    tab.type("Reason, which the tenant will see", "Mine")
    landlord.send(Server.decisions.confirm(seen(id, 1), sent(900, "01-02"), note: "Theirs"))
    wait(3s)

    tab.click("Confirm as corrected")
    expect tab.has_text(css("body"), "has changed since") and owed(ann, id) == 2_200
    tab.click("Confirm as corrected")
    expect owed(ann, id) == 2_300
  })
}
