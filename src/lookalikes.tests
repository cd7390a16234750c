// When someone is asked "Is this a separate payment?", and in what words.
import test_tabs
import server/scenarios
import ./decisions
import ./helpers {
  add_garage, correct, current, figures, fill_in, having_paid, in_month, is_as_it_began, is_settled,
  misfiled, move_to, moved_in, owed, owed_and_ahead, question, record, seen, sent, shown, signed_in,
  statuses,
}
import ./main { play }
import ./moves
import ./reports
import ./statements

test "the same money isn't reported twice by mistake" with scenarios {
  play(() => {
    (ann, id) = moved_in("ann")
    ann.send(Server.reports.report(id, sent(250, "01-08")))
    expect ann.send(Server.reports.report(id, sent(250, each("01-03", "01-08", "01-13")))) fails e
      and e.code == "lookalike"
    ann.send(Server.reports.report(id, sent(250, "01-15")))
    ann.send(Server.reports.report(id, sent(250, "01-08"), is_separate: true))
  })
}

test "money that's entered twice is questioned before it counts twice" with scenarios {
  play(() => {
    ((ann, id), landlord, money) = (moved_in("ann"), signed_in("admin"), sent(1_000, "01-02"))
    for _ in 0..2 {
      ann.send(Server.reports.report(id, money, is_separate: true))
    }

    expect landlord.send(Server.decisions.record(id, money)) fails e and e.code == "lookalike"
    landlord.send(Server.decisions.confirm(seen(id, 1), money))
    expect landlord.send(Server.decisions.confirm(seen(id, 2), money)) fails e
      and e.code == "lookalike"
    expect owed(ann, id) == 2_050
  })
}

test "money is still questioned once its first report has been corrected" with scenarios {
  play(() => {
    ((ann, id), landlord, money) = (moved_in("ann"), signed_in("admin"), sent(1_000, "01-02"))
    ann.send(Server.reports.report(id, money))
    corrected = each(sent(1_000, "01-09"), sent(985, "01-02"))
    landlord.send(Server.decisions.confirm(seen(id, 1), corrected, note: "As the bank has it"))
    expect ann.send(Server.reports.report(id, money)) fails e and e.code == "lookalike"
    expect landlord.send(Server.decisions.record(id, money)) fails e and e.code == "lookalike"

    ann.send(Server.reports.report(id, money, is_separate: true))
    expect landlord.send(Server.decisions.confirm(seen(id, 2), money)) fails e
      and e.message
        == "Payment #1 is already confirmed. Before it was corrected, it was for the same amount on about the same day."
  })
}

test "a payment that looks like another is saved only if it's said to be separate"
    with scenarios, test_tabs {
  play(() => {
    (ann, id) = moved_in("ann")
    ann.send(Server.reports.report(id, sent(3_050, "03-01")))
    tab = signed_in("admin").open_tab("/tenancies/{id}")
    tab.click("Record a payment")
    fill_in(tab, "3050", "03-01")
    tab.click("This includes money for fees and charges")
    tab.click("Record payment")
    tab.click("Go back")
    expect ann.send(Server.statements.statement(id)).payments.size == 1
    tab.click("Record payment")
    tab.click("Yes, it's separate")
    expect figures(tab)[0] == "$50.00" and in_month(tab, "01", ".status") == ["Fee paid"]
  })
}

test "a second report of the same money is confirmed only after a question"
    with scenarios, test_tabs {
  play(() => {
    ((ann, id), landlord) = (moved_in("ann"), signed_in("admin"))
    landlord.send(Server.decisions.record(id, sent(500, "01-02")))
    ann.send(Server.reports.report(id, sent(500, "01-03"), is_separate: true))
    tab = landlord.open_tab("/tenancies/{id}")
    tab.click("Confirm")
    expect owed(ann, id) == 2_600
    tab.click("Yes, it's separate")
    expect owed(ann, id) == 2_050
  })
}

test "a day that hasn't come is refused before anyone is asked" with scenarios {
  play(() => {
    (id, tomorrows) = (having_paid([sent(1_000, "03-10")], today: "03-10"), sent(1_000, "03-11"))
    for (name, call) in [
      ("ann", Server.reports.report(id, tomorrows)),
      ("admin", Server.decisions.record(id, tomorrows)),
    ] {
      expect signed_in(name).send(call) fails e
        and e.message == "That day hasn't come yet. Enter a payment once it's made."
        and e.code != "lookalike"
    }
  })
}

// ## Payments that have moved

test "money that seems to be there already is moved only once it's said to be separate"
    with scenarios {
  play(() => {
    ((flat, garage), landlord, lookalike) = (misfiled(), signed_in("admin"), sent(1_000, "02-03"))
    is_waiting = each(false, true)
    if is_waiting {
      signed_in("ann").send(Server.reports.report(flat, lookalike))
    } else {
      landlord.send(Server.decisions.record(flat, lookalike))
    }

    before = [shown(flat), shown(garage)]
    expect move_to(flat, garage, 2) fails e and e.code == "lookalike"
    expect [shown(flat), shown(garage)] == before

    landlord.send(Server.moves.move(current(garage, 2), flat, "Both", is_separate: true))
    expect owed_and_ahead(flat) == (0, if is_waiting { 0 } else { 1_000 }) and is_settled(garage)
  })
}

test "what a payment was before a move still raises the question, for those who may see it"
    with scenarios {
  play(() => {
    ((flat, garage), (bo, bos), first) = (misfiled(), moved_in("bo"), sent(1_000, "02-01"))
    correct(garage, 2, sent(985, "02-01"))
    move_to(flat, garage, 2)
    expect signed_in("ann").send(Server.reports.report(flat, first)) fails e
      and e.code == "lookalike"

    move_to(bos, flat, 3)
    bo.send(Server.reports.report(bos, first))
    expect signed_in("admin").send(Server.decisions.confirm(seen(bos, 2), first)) fails e
      and e.code == "lookalike"
  })
}

const was_moved =
  "Payment #2 was moved to another statement. It was for the same amount on about the same day."

test "money that has moved away counts on its old statement only once both say it's separate"
    with scenarios, test_tabs {
  play(() => {
    (flat, garage) = misfiled()
    move_to(flat, garage, 2)
    home = signed_in("ann").open_tab("/tenancies/{garage}")
    home.click("Report a payment")
    fill_in(home, "1000", "02-01")
    home.click("Send report")
    expect home.is_visible("Is this a separate payment?") and home.is_visible(was_moved)
    home.click("Go back")
    expect statuses(garage) == [:confirmed, :moved]
    for step in ["Send report", "Yes, it's separate"] { home.click(step) }

    office = signed_in("admin").open_tab("/tenancies/{garage}")
    office.click("Confirm")
    expect office.is_visible(was_moved) and is_settled(garage)
    office.click("Yes, it's separate")
    expect owed_and_ahead(garage) == (0, 1_000) and is_settled(flat)
  })
}

test "a landlord is asked too, about the same amount within five days" with scenarios {
  (transfer, is_asked) =
    each((sent(1_000, "02-06"), true), (sent(1_000, "02-07"), false), (sent(999, "02-01"), false))

  play(() => {
    (flat, garage) = misfiled()
    move_to(flat, garage, 2)
    expect question(() => record(garage, transfer)) == if is_asked { some(was_moved) } else { none }
  })
}

test "a payment that's moved to where one like it has left is questioned" with scenarios {
  play(() => {
    ((flat, garage), (_, bos)) = (misfiled(), moved_in("bo"))
    move_to(flat, garage, 2)
    record(bos, sent(1_000, "02-03"))
    expect question(() => move_to(garage, bos, 1)) == "Garage: {was_moved}"
  })
}

test "a payment isn't taken for a repeat of itself, however often it moves" with scenarios {
  play(() => {
    (flat, garage) = misfiled()
    move_to(flat, garage, 2)
    move_to(garage, flat, 3)
    correct(garage, 3, sent(1_000, "02-02"))
    expect question(
      () => signed_in("ann").send(Server.reports.report(garage, sent(1_000, "02-01")))
    ) == "Payment #3 is already confirmed, for the same amount on about the same day."

    move_to(flat, garage, 3)
    move_to(garage, flat, 4)
    expect is_as_it_began(flat, garage)
  })
}

test "what a payment was before a correction is still questioned once it has left" with scenarios {
  play(() => {
    (flat, garage) = misfiled()
    correct(garage, 2, sent(985, "02-01"))
    move_to(flat, garage, 2)
    expect question(
      () => signed_in("ann").send(Server.reports.report(garage, sent(1_000, "02-01")))
    )
      == "Payment #2 was moved to another statement. Before it was corrected, it was for the same amount on about the same day."
  })
}

test "the question is the same whatever has become of the payment on another tenant's statement"
    with scenarios {
  play(() => {
    ((_, garage), (_, bos), ann) = (misfiled(), moved_in("bo"), signed_in("ann"))
    move_to(bos, garage, 2)
    fate = each("stands", "corrected", "rejected")
    if fate == "corrected" { correct(bos, 1, sent(900, "02-01")) }
    if fate == "rejected" {
      signed_in("admin").send(Server.decisions.reject(seen(bos, 1), "It bounced"))
    }

    expect question(() => ann.send(Server.reports.report(garage, sent(1_000, "02-01"))))
      == was_moved
    ann.send(Server.reports.report(garage, sent(900, "02-01")))
  })
}

test "the question names the first lookalike that's still there, or else one that has moved away"
    with scenarios {
  play(() => {
    (flat, garage) = (having_paid([sent(1_000, "02-01")], today: "03-10"), add_garage())
    (ann, landlord, waiting) = (signed_in("ann"), signed_in("admin"), sent(1_000, "02-02"))
    move_to(garage, flat, 1)
    ann.send(Server.reports.report(flat, waiting, is_separate: true))
    record(flat, sent(1_000, "02-03"), is_separate: true)

    (another, alike) = (sent(1_000, "02-04"), "for the same amount on about the same day.")
    expect question(() => ann.send(Server.reports.report(flat, another)))
      == "Payment #2 is already reported, {alike}"
    expect question(() => record(flat, another)) == "Payment #2 is already reported, {alike}"

    confirming = Server.decisions.confirm(seen(flat, 2), waiting)
    expect question(() => landlord.send(confirming)) == "Payment #3 is already confirmed, {alike}"
    landlord.send(Server.decisions.reject(seen(flat, 3), "It bounced"))
    expect question(() => landlord.send(confirming))
      == "Payment #1 was moved to another statement. It was {alike}"
  })
}

test "the question about a move names the home, and a payment there as it was before a correction"
    with scenarios {
  play(() => {
    (flat, garage) = (having_paid([sent(100, "02-06")], today: "03-10"), add_garage())
    record(garage, sent(100, "02-01"))
    correct(garage, 1, sent(90, "02-01"))
    expect question(() => move_to(garage, flat, 1))
      == "Garage: Payment #1 is already confirmed. Before it was corrected, it was for the same amount on about the same day."
  })
}
