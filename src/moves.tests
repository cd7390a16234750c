import calls { Edit }
import tasks
import test_tabs { BrowserTab, css }
import server/scenarios { checkpoint, kill, start, wait }
import ../share/money { Money }
import ./decisions
import ./helpers {
  add_garage, correct, current, day, id_of, invited, is_as_it_began, is_settled, mails_from,
  misfiled, move_to, moved_in, owed_and_ahead, record, seen, sent, shown, signed_in, statuses,
}
import ./main { play }
import ./people
import ./reports
import ./tenancies

test "a moved payment counts on its new statement alone, from the day that it arrived"
    with scenarios {
  play(() => {
    (flat, garage) = misfiled()
    expect is_as_it_began(flat, garage)
    move_to(flat, garage, 2)
    kill()
    start([])
    expect is_settled(flat) and is_settled(garage)
    expect statuses(garage) == [:confirmed, :moved]
    expect statuses(flat) == [:confirmed, :confirmed, :confirmed]
    expect shown(flat).payments[2].latest.transfer == sent(1_000, "02-01")
  })
}

test "nothing more is decided where a payment has left, but it can be moved back" with scenarios {
  play(() => {
    ((flat, garage), landlord) = (misfiled(), signed_in("admin"))
    move_to(flat, garage, 2)
    gone = current(garage, 2)
    for call in [
      Server.decisions.confirm(gone, sent(1_000, "02-01"), is_separate: true),
      Server.decisions.confirm(gone, sent(900, "02-01"), note: "Less"),
      Server.decisions.reject(gone, "It bounced"),
      Server.moves.move(gone, flat, "Again", is_separate: true),
    ] {
      expect landlord.send(call) fails e and e.kind is :invalid
    }

    move_to(garage, flat, 3)
    expect is_as_it_began(flat, garage) and statuses(garage) == [:confirmed, :moved, :confirmed]
  })
}

test "a moved payment keeps its amount for fees" with scenarios {
  play(() => {
    (flat, garage) = misfiled(february: sent(1_050, "02-10", for_fees: 50))
    move_to(flat, garage, 2)
    months = shown(flat).months[..3].map(it => (it.standing, it.fee, it.fee_unpaid))
    expect months == [(:on_time, 0, 0), (:paid_late, 50, 0), (:on_time, 0, 0)]
    expect is_settled(flat) and is_settled(garage)
  })
}

test "wherever a payment is moved, its amount for fees can't be raised above the report"
    with scenarios {
  play(() => {
    ((flat, garage), (_, bos)) = (misfiled(sent(1_050, "02-10", for_fees: 50)), moved_in("bo"))
    move_to(bos, garage, 2)
    move_to(flat, bos, 1)
    correct(flat, 3, sent(1_050, "02-10", for_fees: 20))
    expect correct(flat, 3, sent(1_050, "02-10", for_fees: 50.01)) fails e
      and e.message.starts_with("The tenant reported 50.00")
    correct(flat, 3, sent(1_050, "02-10", for_fees: 50))
  })
}

test "a moved payment may be given an amount for fees only if it wasn't reported as rent"
    with scenarios {
  play(() => {
    (flat, garage) = misfiled()
    for number in [2, 1] { move_to(flat, garage, number) }
    expect shown(flat).payments[2..].map(it => it.may_include_fees) == [false, true]
    expect correct(flat, 3, sent(1_000, "02-01", for_fees: 1)) fails e
      and e.message.contains("reported this as rent")
    correct(flat, 4, sent(300, "01-01", for_fees: 1))
  })
}

test "a payment isn't moved to where it's too old to be recorded" with scenarios {
  play(() => {
    ((flat, _), old_garage) = (misfiled(), add_garage(first_due: "2026-01-01"))

    // The second is 180 days before the flat's rent.
    for arrived_on in ["2026-07-04", "2026-07-05"] {
      transfer = Transfer { amount: 100, arrived_on: day(arrived_on) }
      signed_in("admin").send(Server.decisions.record(old_garage, transfer, is_separate: true))
    }

    expect move_to(flat, old_garage, 1) fails e
      and e.message == "ann's flat: That's long before this tenancy began. Check the year."
    move_to(flat, old_garage, 2)
  })
}

test "a move with no reason, to nowhere else or by a tenant is refused, and not mailed"
    with scenarios {
  play(() => {
    ((flat, garage), deleted, landlord) = (misfiled(), add_garage(), signed_in("admin"))
    landlord.send(Server.tenancies.delete(Seen.of(shown(deleted).agreement)))
    expect mails_from(() => {
      for reason in ["", " ", "x".repeat(201)] {
        version = "\{\"tenancy_id\":\"{garage}\",\"number\":2,\"revision\":1}"
        body = "\{\"seen\":{version},\"destination_id\":\"{flat}\",\"reason\":\"{reason}\"}"
        reply = landlord.post("/_calls/moves/move", body)
        expect reply.status() == 400 and reply.body.contains("Give a reason")
      }

      expect move_to(garage, garage, 2) fails e and e.message == "Choose another tenancy."
      expect move_to(deleted, garage, 2) fails e and e.kind is :not_found
      expect signed_in("ann").send(Server.moves.move(current(garage, 2), flat, "Mine")) fails e
        and e.kind is :forbidden
    }) == 0

    expect is_as_it_began(flat, garage)
  })
}

test "a payment that's waiting, withdrawn or rejected isn't moved, and nobody is mailed"
    with scenarios {
  play(() => {
    ((flat, garage), ann) = (misfiled(), signed_in("ann"))
    for amount in [Money(10), 20, 30] {
      ann.send(Server.reports.report(garage, sent(amount, "03-05")))
    }

    ann.send(Server.reports.withdraw(seen(garage, 4)))
    signed_in("admin").send(Server.decisions.reject(seen(garage, 5), "Not in the bank"))
    expect mails_from(() => {
      for number in [3, 4, 5] {
        expect move_to(flat, garage, number) fails e and e.kind is :invalid
      }
    }) == 0

    expect is_as_it_began(flat, garage) and statuses(flat).size == 2
  })
}

test "a move happens once and on both statements, even if the server crashes or its disk fails"
    with scenarios {
  set_time_limit(2m)
  play(() => {
    (flat, garage) = misfiled()
    landlord = signed_in("admin").with_header("idempotency-key", "one-move")
    moving = Server.moves.move(current(garage, 2), flat, "Meant for the flat", is_separate: true)
    _ = simulate(() => landlord.post_call(moving))
    expect (statuses(garage)[1] is :moved) == (statuses(flat).size == 3)
    landlord.send(moving)
    kill()
    start([])
    landlord.send(moving)
    expect is_settled(flat) and is_settled(garage)
  })
}

test "when one landlord moves a payment as another rejects or moves it, just one of them does"
    with scenarios {
  set_time_limit(2m)
  play(() => {
    ((flat, garage), lee, (max, _)) = (misfiled(), signed_in("admin"), invited("max", :landlord))
    payment = current(garage, 2)
    racers = [
      lee.new_call(Server.moves.move(payment, flat, "Meant for the flat")),
      max.new_call(Server.decisions.reject(payment, "It bounced")),
      max.new_call(Server.moves.move(payment, flat, "For the flat", is_separate: true)),
    ]

    simulate(only: [], () => {
      won = tasks.map_index(racers.size, i => racers[i].send().status() == 200)
      expect won.count(it => it) == 1 and owed_and_ahead(garage) == (0, 0)
      expect statuses(garage)[1] == if won[1] { :rejected } else { :moved }
      expect owed_and_ahead(flat) == (if won[1] { 1_100 } else { 0 }, 0)
    })
  })
}

test "the tenant of each statement is mailed a move, with a link and no amounts" with scenarios {
  play(() => {
    ((flat, garage), (_, bos)) = (misfiled(), moved_in("bo"))
    (to, tenant, number): (Text, Str, Int) = each((flat, "ann", 3), (bos, "bo", 1))
    wait(10s)
    since = checkpoint()
    move_to(to, garage, 2, reason: "The 1000 was misfiled")
    wait(10s)
    link = "by your landlord.||Your statement is at https://app.example/tenancies"
    mails = ["ann", "bo"].flat_map(name => {
      since.outgoing_calls("MAIL {name}@example.com")
        .map(it => "{name}: {it.body.lines().join("|")}")
    })

    expect since.outgoing_calls("MAIL").size == 2
      and mails.sorted() == [
        "ann: Payment #2 was moved to another statement {link}/{garage}",
        "{tenant}: Payment #{number} was moved from another statement {link}/{to}",
      ]
  })
}

test "a tenant who can't sign in isn't mailed a move, though the other is" with scenarios {
  play(() => {
    ((_, garage), (_, bos), landlord) = (misfiled(), moved_in("bo"), signed_in("admin"))
    (disabled, other) = each(("ann", "bo"), ("bo", "ann"))
    landlord.send(Server.people.set_disabled(id_of(landlord, disabled), true))
    wait(10s)
    since = checkpoint()
    move_to(bos, garage, 2)
    wait(10s)
    expect since.outgoing_calls("MAIL").size == 1
    expect since.outgoing_calls("MAIL {other}@example.com").size == 1
  })
}

// ## On the statements

fn payments_of(name: Str, id: Str) -> BrowserTab {
  tab = signed_in(name).open_tab("/tenancies/{id}")
  tab.click("Payments")
  tab
}

fn opened(name: Str, id: Str, number: Int) -> BrowserTab {
  tab = payments_of(name, id)
  tab.click("Open payment #{number}")
  tab
}

fn story(name: Str, id: Str, number: Int) -> List<Text> {
  lines = opened(name, id, number).texts(css(".history p, .history small"))
  lines.chunks(2).list().map(it => it.join(" | "))
}

fn warnings(id: Str) -> List<Text> {
  tab = signed_in("ann").open_tab("/tenancies/{id}")
  found = tab.texts(css(".alert"))
  tab.close()  // An open page would poll for as long as the test waits.
  found
}

const reported = "Reported as $1,000.00 on Feb 1, 2027 | ann, Mar 10, 2027 · “February”"
const confirmed = "Confirmed | Landlord, Mar 10, 2027"

test "a moved payment can be followed from the start, and its old statement says where it went"
    with scenarios, test_tabs {
  play(() => {
    (flat, garage) = misfiled()
    move_to(flat, garage, 2)
    (reader, why) = (each("ann", "admin"), "Landlord, Mar 10, 2027 · “Meant for the flat”")
    expect story(reader, flat, 3) == [
      reported,
      confirmed,
      "Moved from Garage (payment #2), as $1,000.00 on Feb 1, 2027 | {why}",
    ]
    expect story(reader, garage, 2)
      == [reported, confirmed, "Moved to ann's flat (payment #3) | {why}"]
    expect payments_of(reader, garage).texts(css("tbody td"))[..5]
      == ["Feb 1, 2027", "Moved", "ann's flat (payment #3)", "#2", "$1,000.00"]
    expect opened(reader, garage, 2).texts(css("dialog button")) == ["Close"]
  })
}

test "a payment that's moved back has each move once, by the names that the homes have now"
    with scenarios, test_tabs {
  play(() => {
    (flat, garage) = misfiled()
    move_to(flat, garage, 2)
    correct(flat, 3, sent(985, "02-01"))
    move_to(garage, flat, 3)
    _ = signed_in("admin").send(Server.tenancies.rename(garage, Edit.of("Garage", "Shed")))
    expect opened("ann", garage, 3).texts(css(".history p"))[2..] == [
      "Moved from Shed (payment #2), as $1,000.00 on Feb 1, 2027",
      "Corrected to $985.00 on Feb 1, 2027",
      "Moved from ann's flat (payment #3), as $985.00 on Feb 1, 2027",
    ]
    expect story("ann", garage, 2).size == 3
  })
}

test "a move stays at the top of the old statement for 30 days" with scenarios, test_tabs {
  play(() => {
    (flat, garage) = misfiled()
    move_to(flat, garage, 2)
    expect warnings(flat).is_empty()
    wait(30 * 24h)
    expect warnings(garage)
      == ["Payment #2: Moved to ann's flat (payment #3). “Meant for the flat”"]
    wait(24h)
    expect warnings(garage).is_empty()
  })
}

test "of a payment that moves between two tenants, each sees their own part and a landlord all"
    with scenarios, test_tabs {
  play(() => {
    ((flat, garage), (_, bos)) = (misfiled(), moved_in("bo"))
    move_to(bos, garage, 2, reason: "Wrong line")
    correct(bos, 1, sent(1_000, "02-02"), note: "Your bank was slow")
    move_to(flat, bos, 1, reason: "Wrong again")

    (by, hidden) = ("Landlord, Mar 10, 2027", "another tenant's statement")
    expect story("bo", bos, 1) == [
      "Moved from {hidden}, as $1,000.00 on Feb 1, 2027 | {by} · “Wrong line”",
      "Corrected to $1,000.00 on Feb 2, 2027 | {by} · “Your bank was slow”",
      "Moved to {hidden} | {by} · “Wrong again”",
    ]
    expect story("ann", flat, 3) == [
      reported,
      confirmed,
      "Moved to {hidden} | {by} · “Wrong line”",
      "Moved from {hidden}, as $1,000.00 on Feb 2, 2027 | {by} · “Wrong again”",
    ]
    expect story("admin", flat, 3) == [
      reported,
      confirmed,
      "Moved from Garage (payment #2), as $1,000.00 on Feb 1, 2027 | {by} · “Wrong line”",
      "Corrected to $1,000.00 on Feb 2, 2027 | {by} · “Your bank was slow”",
      "Moved from bo's flat (payment #1), as $1,000.00 on Feb 2, 2027 | {by} · “Wrong again”",
    ]

    sent_to_bo = payments_of("bo", bos).received_text()
    expect not [flat, garage, "Garage", "ann's flat", `"ann"`].any(it => sent_to_bo.contains(it))
  })
}

// ## In the form

const the_flat = "ann's flat · ann · since Jan 2027"

// Returns the landlord's page, with the form filled in.
fn moving(id: Str, number: Int, to: Str) -> BrowserTab {
  tab = opened("admin", id, number)
  tab.click("Move")
  tab.type("Move it to", to.cut(' ').0)
  tab.click(css("[role=option]", text: to))
  tab.type("Reason, which the tenant will see", "Meant for the flat")
  tab
}

fn outlook(tab: BrowserTab) -> List<Text> { tab.texts(css(".outlook h3, .outlook li")) }

test "the form names the fees that would go, and moves the payment once though its reply is lost"
    with scenarios, test_tabs {
  play(() => {
    (flat, garage) = misfiled()
    tab = moving(garage, 2, the_flat)
    expect outlook(tab) == [
      "On this statement",
      "No late fee would change.",
      "On ann's flat",
      "The $50.00 fee for February 2027 would be removed.",
      "The $50.00 fee for March 2027 would be removed.",
    ]
    expect is_as_it_began(flat, garage) and tab.count(css("form .alert")) == 0

    expect mails_from(() => {
      tab.set_network(each(:ok, :lost_reply(1), :repeat(5s)))
      tab.click("Move payment")
      wait(20s)
    }) == 2

    expect is_settled(flat) and is_settled(garage) and statuses(flat).size == 3
    expect tab.texts(css("dialog button")) == ["Close"]
  })
}

test "the form names the fees that would return if a payment moved back" with scenarios, test_tabs {
  play(() => {
    (flat, garage) = misfiled()
    move_to(flat, garage, 2)
    tab = moving(flat, 3, "Garage · ann · since Jan 2027")
    expect outlook(tab) == [
      "On this statement",
      "February 2027 would draw a $50.00 fee.",
      "March 2027 would draw a $50.00 fee.",
      "On Garage",
      "No late fee would change.",
    ]
    tab.click("Move payment")
    expect is_as_it_began(flat, garage)
  })
}

test "the form names only March's fee for a payment that came too late for February"
    with scenarios, test_tabs {
  play(() => {
    (_, garage) = misfiled(february: sent(1_050, "02-10", for_fees: 50))
    expect outlook(moving(garage, 2, the_flat))[2..]
      == ["On ann's flat", "The $50.00 fee for March 2027 would be removed."]
  })
}

test "the form asks whether it's a separate payment, and waits for a yes"
    with scenarios, test_tabs {
  play(() => {
    (flat, garage) = misfiled()
    record(flat, sent(1_000, "02-03"))
    tab = moving(garage, 2, the_flat)
    tab.click("Move payment")
    expect tab.is_visible(
      "ann's flat: Payment #3 is already confirmed, for the same amount on about the same day."
    )
    tab.click("Go back")
    expect owed_and_ahead(flat) == (0, 0) and owed_and_ahead(garage) == (0, 1_000)

    for step in ["Move payment", "Yes, it's separate"] { tab.click(step) }
    expect owed_and_ahead(flat) == (0, 1_000) and owed_and_ahead(garage) == (0, 0)
  })
}

test "the form offers every other tenancy, and says when another tenant will read the reason"
    with scenarios, test_tabs {
  play(() => {
    ((flat, _), (_, bos)) = (misfiled(), moved_in("bo"))
    _ = signed_in("admin").send(Server.tenancies.rename(bos, Edit.of("bo's flat", "Attic")))
    tab = moving(flat, 1, "Attic · bo · since Jan 2027")
    expect tab.texts(css("form .alert"))[0].starts_with("That's bo's statement, so two tenants")

    tab.type("Move it to", "since")
    expect tab.texts(css("[role=option]"))
      == ["Garage · ann · since Jan 2027", "Attic · bo · since Jan 2027"]
    expect outlook(tab).is_empty()
    tab.press("escape")  // This closes the list.
    tab.click("Move payment")
    expect tab.is_visible("Choose a tenancy from the list.")
    expect statuses(flat) == [:confirmed, :confirmed]
  })
}

test "the form moves nothing to a tenancy that's deleted while it's open"
    with scenarios, test_tabs {
  play(() => {
    ((flat, garage), doomed) = (misfiled(), add_garage(first_due: "2027-02-01"))
    tab = moving(garage, 2, "Garage · ann · since Feb 2027")
    signed_in("admin").send(Server.tenancies.delete(Seen.of(shown(doomed).agreement)))
    wait(3s)
    tab.click("Move payment")
    expect is_as_it_began(flat, garage) and tab.is_visible("Choose a tenancy from the list.")
  })
}

test "only a landlord is offered a move, and only of a confirmed payment"
    with scenarios, test_tabs {
  play(() => {
    (_, garage) = misfiled()
    signed_in("ann").send(Server.reports.report(garage, sent(10, "03-05")))
    expect opened("admin", garage, 2).texts(css("dialog button"))
      == ["Correct", "Move", "Not received", "Close"]
    expect not opened("admin", garage, 3).is_visible("Move")
    expect not opened("ann", garage, 2).is_visible("Move")
  })
}
