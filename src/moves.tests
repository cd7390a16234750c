import tasks
import server/scenarios { kill, start, wait }
import ../share/money { Money }
import ./account { signed_in }
import ./credits { on_march_10, owed_and_ahead, sheet_rows, shown }
import ./decisions
import ./main { play }
import ./payment { Status }
import ./people { invited }
import ./reports { seen, sent }
import ./tenancies { NewTenancy, mails_from, moved_in, new_tenancy }
import ./tenancy { Terms, day, usual_terms }
import ./statements

fn add_garage(first_due: Str = "2027-01-01") -> Text {
  signed_in("admin").send(Server.tenancies.add(NewTenancy {
    ..new_tenancy("ann"),
    home: "Garage",
    first_due: day(first_due),
    terms: Terms { ..usual_terms, rent: 100, late_fee: 10 },
  }))
}

// It's March 10. Ann has reported the flat's February rent on her garage, where it's confirmed as
// payment #2. Returns the flat and the garage.
fn misfiled(february: Transfer = sent(1_000, "02-01")) -> (Text, Text) {
  (flat, garage) = (on_march_10([sent(1_000, "01-01"), sent(1_000, "03-01")]), add_garage())
  landlord = signed_in("admin")
  landlord.send(Server.decisions.record(garage, sent(300, "01-01")))
  signed_in("ann").send(Server.reports.report(garage, february, note: "February"))
  landlord.send(Server.decisions.confirm(seen(garage, 2), february))
  (flat, garage)
}

// A payment as it stands now.
fn current(id: Str, number: Int) -> Seen<PaymentVersion> {
  Seen.of(signed_in("admin").send(Server.statements.statement(id)).payments[number - 1].version)
}

fn move_to(to: Str, from: Str, number: Int, reason: Reason = "Meant for the flat") {
  signed_in("admin").send(Server.moves.move(current(from, number), to, reason))
}

fn correct(id: Str, number: Int, transfer: Transfer, note: Str = "As the bank has it") {
  signed_in("admin").send(Server.decisions.confirm(current(id, number), transfer, note: note))
}

fn statuses(id: Str) -> List<Status> { shown(id).payments.map(it => it.latest.status) }

fn is_as_it_began(flat: Str, garage: Str) -> Bool {
  owed_and_ahead(flat) == (1_100, 0) and owed_and_ahead(garage) == (0, 1_000)
}

fn is_settled(id: Str) -> Bool {
  owed_and_ahead(id) == (0, 0) and sheet_rows(id).last()?.ends_with(",0.00") == true
}

test "a moved payment counts on its new statement alone, from the day that it arrived"
    with scenarios {
  play(() => {
    (flat, garage) = misfiled()
    expect is_as_it_began(flat, garage)
    move_to(flat, garage, 2)
    kill()
    start([])
    expect is_settled(flat) and is_settled(garage)
    expect statuses(garage) == [:confirmed, :moved]
    expect statuses(flat) == [:confirmed, :confirmed, :confirmed]
    expect shown(flat).payments[2].latest.transfer == sent(1_000, "02-01")
  })
}

test "nothing more is decided where a payment has left, but it can be moved back" with scenarios {
  play(() => {
    ((flat, garage), landlord) = (misfiled(), signed_in("admin"))
    move_to(flat, garage, 2)
    gone = current(garage, 2)
    for call in [
      Server.decisions.confirm(gone, sent(1_000, "02-01"), is_separate: true),
      Server.decisions.confirm(gone, sent(900, "02-01"), note: "Less"),
      Server.decisions.reject(gone, "It bounced"),
      Server.moves.move(gone, flat, "Again", is_separate: true),
    ] {
      expect landlord.send(call) fails e and e.kind is :invalid
    }

    move_to(garage, flat, 3)
    expect is_as_it_began(flat, garage) and statuses(garage) == [:confirmed, :moved, :confirmed]
  })
}

test "a moved payment keeps its amount for fees" with scenarios {
  play(() => {
    (flat, garage) = misfiled(february: sent(1_050, "02-10", for_fees: 50))
    move_to(flat, garage, 2)
    months = shown(flat).months[..3].map(it => (it.standing, it.fee, it.fee_unpaid))
    expect months == [(:on_time, 0, 0), (:paid_late, 50, 0), (:on_time, 0, 0)]
    expect is_settled(flat) and is_settled(garage)
  })
}

test "money that seems to be there already is moved only once it's said to be separate"
    with scenarios {
  play(() => {
    ((flat, garage), landlord, twin) = (misfiled(), signed_in("admin"), sent(1_000, "02-03"))
    is_waiting = each(false, true)
    if is_waiting {
      signed_in("ann").send(Server.reports.report(flat, twin))
    } else {
      landlord.send(Server.decisions.record(flat, twin))
    }

    before = [shown(flat), shown(garage)]
    expect move_to(flat, garage, 2) fails e and e.code == "lookalike"
    expect [shown(flat), shown(garage)] == before

    landlord.send(Server.moves.move(current(garage, 2), flat, "Both", is_separate: true))
    expect owed_and_ahead(flat) == (0, if is_waiting { 0 } else { 1_000 }) and is_settled(garage)
  })
}

test "wherever a payment is moved, its amount for fees can't be raised above the report"
    with scenarios {
  play(() => {
    ((flat, garage), (_, bos)) = (misfiled(sent(1_050, "02-10", for_fees: 50)), moved_in("bo"))
    move_to(bos, garage, 2)
    move_to(flat, bos, 1)
    correct(flat, 3, sent(1_050, "02-10", for_fees: 20))
    expect correct(flat, 3, sent(1_050, "02-10", for_fees: 50.01)) fails e
      and e.message.starts_with("The tenant reported 50.00")
    correct(flat, 3, sent(1_050, "02-10", for_fees: 50))
  })
}

test "a moved payment may be given an amount for fees only if it wasn't reported as rent"
    with scenarios {
  play(() => {
    (flat, garage) = misfiled()
    for number in [2, 1] { move_to(flat, garage, number) }
    expect shown(flat).payments[2..].map(it => it.may_include_fees) == [false, true]
    expect correct(flat, 3, sent(1_000, "02-01", for_fees: 1)) fails e
      and e.message.contains("reported this as rent")
    correct(flat, 4, sent(300, "01-01", for_fees: 1))
  })
}

test "what a payment was before a move still raises the question, for those who may see it"
    with scenarios {
  play(() => {
    ((flat, garage), (bo, bos), first) = (misfiled(), moved_in("bo"), sent(1_000, "02-01"))
    correct(garage, 2, sent(985, "02-01"))
    move_to(flat, garage, 2)
    expect signed_in("ann").send(Server.reports.report(flat, first)) fails e
      and e.code == "lookalike"

    move_to(bos, flat, 3)
    bo.send(Server.reports.report(bos, first))
    expect signed_in("admin").send(Server.decisions.confirm(seen(bos, 2), first)) fails e
      and e.code == "lookalike"
  })
}

test "a payment isn't moved to where it's too old to be recorded" with scenarios {
  play(() => {
    ((flat, _), old_garage) = (misfiled(), add_garage(first_due: "2026-01-01"))

    // The second is 180 days before the flat's rent.
    for arrived_on in ["2026-07-04", "2026-07-05"] {
      transfer = Transfer { amount: 100, arrived_on: day(arrived_on) }
      signed_in("admin").send(Server.decisions.record(old_garage, transfer, is_separate: true))
    }

    expect move_to(flat, old_garage, 1) fails e
      and e.message == "ann's flat: That's long before this tenancy began. Check the year."
    move_to(flat, old_garage, 2)
  })
}

test "a move with no reason, to nowhere else or by a tenant is refused, and not mailed"
    with scenarios {
  play(() => {
    ((flat, garage), deleted, landlord) = (misfiled(), add_garage(), signed_in("admin"))
    landlord.send(Server.tenancies.delete(Seen.of(shown(deleted).agreement)))
    expect mails_from(() => {
      for reason in ["", " ", "x".repeat(201)] {
        version = "\{\"tenancy_id\":\"{garage}\",\"number\":2,\"revision\":1}"
        body = "\{\"seen\":{version},\"destination_id\":\"{flat}\",\"reason\":\"{reason}\"}"
        reply = landlord.post("/_calls/moves/move", body)
        expect reply.status() == 400 and reply.body.contains("Give a reason")
      }

      expect move_to(garage, garage, 2) fails e and e.message == "Choose another tenancy."
      expect move_to(deleted, garage, 2) fails e and e.kind is :not_found
      expect signed_in("ann").send(Server.moves.move(current(garage, 2), flat, "Mine")) fails e
        and e.kind is :forbidden
    }) == 0

    expect is_as_it_began(flat, garage)
  })
}

test "a payment that's waiting, withdrawn or rejected isn't moved, and nobody is mailed"
    with scenarios {
  play(() => {
    ((flat, garage), ann) = (misfiled(), signed_in("ann"))
    for amount in [Money(10), 20, 30] {
      ann.send(Server.reports.report(garage, sent(amount, "03-05")))
    }

    ann.send(Server.reports.withdraw(seen(garage, 4)))
    signed_in("admin").send(Server.decisions.reject(seen(garage, 5), "Not in the bank"))
    expect mails_from(() => {
      for number in [3, 4, 5] {
        expect move_to(flat, garage, number) fails e and e.kind is :invalid
      }
    }) == 0

    expect is_as_it_began(flat, garage) and statuses(flat).size == 2
  })
}

test "a move happens once and on both statements, even if the server crashes or its disk fails"
    with scenarios {
  set_time_limit(2m)
  play(() => {
    (flat, garage) = misfiled()
    landlord = signed_in("admin").with_header("idempotency-key", "one-move")
    moving = Server.moves.move(current(garage, 2), flat, "Meant for the flat", is_separate: true)
    _ = simulate(() => landlord.post_call(moving))
    expect (statuses(garage)[1] is :moved) == (statuses(flat).size == 3)
    landlord.send(moving)
    kill()
    start([])
    landlord.send(moving)
    expect is_settled(flat) and is_settled(garage)
  })
}

test "when one landlord moves a payment as another rejects or moves it, just one of them does"
    with scenarios {
  set_time_limit(2m)
  play(() => {
    ((flat, garage), lee, (max, _)) = (misfiled(), signed_in("admin"), invited("max", :landlord))
    payment = current(garage, 2)
    racers = [
      lee.new_call(Server.moves.move(payment, flat, "Meant for the flat")),
      max.new_call(Server.decisions.reject(payment, "It bounced")),
      max.new_call(Server.moves.move(payment, flat, "For the flat", is_separate: true)),
    ]

    simulate(only: [], () => {
      won = tasks.map_index(racers.size, i => racers[i].send().status() == 200)
      expect won.count(it => it) == 1 and owed_and_ahead(garage) == (0, 0)
      expect statuses(garage)[1] == if won[1] { :rejected } else { :moved }
      expect owed_and_ahead(flat) == (if won[1] { 1_100 } else { 0 }, 0)
    })
  })
}
