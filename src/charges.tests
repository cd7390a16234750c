import calls { Edit, Seen }
import tasks
import test_tabs { BrowserTab, css }
import server/scenarios { checkpoint, kill, start, wait }
import ../share/money { Money }
import ./helpers {
  charge, credit, day, end_with, figures, having_paid, invited, mails_from, managing, month_of,
  moved_in, owed_and_ahead, paid_up, record, sent, set_rent, sheet_rows, shown, signed_in,
  statuses_at_limits,
}
import ./main { play }
import ./office { Settings }
import ./payment { ForFees }
import ./tenancies

fn cancel_charge(id: Str, number: Int) {
  signed_in("admin").send(Server.charges.cancel(id, number, "Misread"))
}

test "a charge is owed at once, and paid only by what's sent for it beyond the rent"
    with scenarios {
  (amount, for_fees, left): (Amount, ForFees?, Money) =
    each((1_080, some(80), 0), (1_000, some(80), 80), (1_000, none, 80))
  play(() => {
    id = paid_up()
    expect mails_from(() => charge(id, 80)) == 1 and owed_and_ahead(id) == (80, 0)
    wait(28 * 24h)
    record(id, sent(amount, "04-01", for_fees: for_fees))
    statement = shown(id)
    expect statement.today == day("2027-04-07") and statement.months[3].standing is :on_time
    expect statement.balance.fees == 0 and statement.balance.charges == left
    expect owed_and_ahead(id) == (left, 0)
  })
}

test "a charge takes nothing that was paid ahead before its day" with scenarios {
  for_fees: ForFees? = each(none, some(80))
  play(() => {
    id = paid_up()
    record(id, sent(1_000, "03-05", for_fees: for_fees), is_separate: true)
    charge(id, 80)
    expect owed_and_ahead(id) == (80, 1_000)
  })
}

// February and April are late, and 80 was charged between them, on March 15. It's April 10, and 100
// has arrived for fees and charges.
fn partly_paid() -> Text {
  id = having_paid(
    [sent(1_000, "01-01"), sent(1_000, "02-10"), sent(1_000, "03-01")],
    today: "03-10",
  )
  wait(5 * 24h)
  charge(id, 80)
  wait(26 * 24h)
  record(id, sent(1_000, "04-09"))
  expect owed_and_ahead(id) == (180, 0)
  record(id, sent(100, "04-10", for_fees: 100))
  id
}

test "what was paid for a cancelled charge moves on, and it's cancelled only once" with scenarios {
  play(() => {
    id = partly_paid()
    expect shown(id).months[..4].map(it => it.fee_unpaid) == [0, 0, 0, 50]
    expect shown(id).charges.map(it => it.unpaid) == [30]

    cancel_charge(id, 1)
    kill()
    start([])
    expect owed_and_ahead(id) == (0, 0)
      and shown(id).charges.map(it => it.charge) == [
        Charge {
          amount: 80,
          reason: "Water",
          added_on: day("2027-03-15"),
          cancellation: Cancellation { reason: "Misread", day: day("2027-04-10") },
        },
      ]
    expect cancel_charge(id, 1) fails e and e.message == "That charge has already been cancelled."
    expect cancel_charge(id, each(Int.min_value(), 0, 2)) fails e and e.kind is :not_found
  })
}

test "money beyond the last month pays a charge at once" with scenarios {
  play(() => {
    id = paid_up()
    end_with(id, month_of(3))
    credit(id, 3, 700, reason: "Left early")
    charge(id, 250, reason: "Damage")
    expect owed_and_ahead(id) == (0, 450)
    end_with(id, month_of(2))
    expect owed_and_ahead(id) == (0, 750)
    charge(id, 800, reason: "More damage")
    expect owed_and_ahead(id) == (50, 0)
  })
}

test "a charge doesn't fix the terms or prevent deletion" with scenarios {
  play(() => {
    id = having_paid([], today: "03-10")
    charge(id, 80)
    set_rent(id, 1, 1_200)
    expect owed_and_ahead(id) == (3_830, 0)
    signed_in("admin").send(Server.tenancies.delete(Seen.of(shown(id).agreement)))
  })
}

test "a charge that's out of range, has no reason or is a tenant's is refused, and not mailed"
    with scenarios {
  play(() => {
    id = paid_up()
    expect mails_from(() => {
      expect statuses_at_limits("charges/add", "\"id\":\"{id}\"") == [400, 400, 400, 400, 200]
      for call in [Server.charges.add(id, 1, "Mine"), Server.charges.cancel(id, 1, "Mine")] {
        expect signed_in("ann").send(call) fails e and e.kind is :forbidden
      }

      unexplained = "\{\"id\":\"{id}\",\"number\":1,\"reason\":\" \"}"
      expect signed_in("admin").post("/_calls/charges/cancel", unexplained).status() == 400
    }) == 1

    expect owed_and_ahead(id) == (1_000_000, 0)
  })
}

test "the tenant, and nobody else, is mailed each charge and cancellation, with no amounts"
    with scenarios {
  play(() => {
    (id, _) = (paid_up(), moved_in("bo"))
    since = checkpoint()
    charge(id, 80, reason: "80 for water")
    wait(10s)
    cancel_charge(id, 1)
    wait(10s)
    link = "Your statement is at https://app.example/tenancies/{id}"
    expect since.outgoing_calls("MAIL").map(it => it.body.lines().join("|")) == [
      "Your landlord has added a charge to your statement.||{link}",
      "Your landlord has cancelled a charge on your statement.||{link}",
    ]
    expect since.outgoing_calls("MAIL ann@example.com").size == 2
  })
}

// It's still March 9 in Honolulu for another hour, and a payment there couldn't pay the charge.
test "a time zone can't turn the day back past a charge, unless that's cancelled" with scenarios {
  play(() => {
    id = paid_up()
    charge(id, 80)
    rezoning = Server.office.change_settings(
      Edit.of(Settings {}, Settings { time_zone: "Pacific/Honolulu" })
    )
    expect signed_in("admin").send(rezoning) fails e and e.message.contains("after midnight there")
    if each(false, true) { cancel_charge(id, 1) } else { wait(1h) }
    expect signed_in("admin").send(rezoning).time_zone == "Pacific/Honolulu"
  })
}

test "of two landlords who cancel a charge at once just one does, and a new charge is kept"
    with scenarios {
  set_time_limit(2m)
  play(() => {
    (id, lee, (max, _)) = (paid_up(), signed_in("admin"), invited("max", :landlord))
    charge(id, 80)
    racers = [
      lee.new_call(Server.charges.cancel(id, 1, "Lee's")),
      max.new_call(Server.charges.cancel(id, 1, "Max's")),
      max.new_call(Server.charges.add(id, 25, "Keys")),
    ]

    simulate(only: [], () => {
      won = tasks.map_index(racers.size, i => racers[i].send().status() == 200)
      expect won[0] != won[1] and won[2] and owed_and_ahead(id) == (25, 0)
      expect shown(id).charges[0].charge.cancellation?.reason
        == if won[0] { "Lee's" } else { "Max's" }
    })
  })
}

// ## On the statement

test "the spreadsheet has each charge that isn't cancelled, on its day" with scenarios {
  play(() => {
    id = partly_paid()
    charge(id, 25, reason: "Keys")
    charge(id, 10, reason: "Bins")
    cancel_charge(id, 2)
    expect sheet_rows(id)[7..] == [
      "2027-03-15,Charge #1 (Water),80.00,130.00",
      "2027-04-01,Rent for 2027-04,1000.00,1130.00",
      "2027-04-07,Late fee for 2027-04 (1000.00 short),50.00,1180.00",
      "2027-04-09,Payment #4,-1000.00,180.00",
      "2027-04-10,Charge #3 (Bins),10.00,190.00",
      "2027-04-10,Payment #5,-100.00,90.00",
    ]
    expect owed_and_ahead(id) == (90, 0)
  })
}

fn charge_card(tab: BrowserTab) -> Text {
  tab.texts(css("[data-charge] :is(.heading > *, .entry > div, .entry > span, .as-typed)"))
    .join(" | ")
}

test "a charge is shown apart from fees, with its payments, and then as cancelled"
    with scenarios, test_tabs {
  play(() => {
    id = partly_paid()
    (office, home) =
      (signed_in("admin").open_tab("/tenancies/{id}"), signed_in("ann").open_tab("/"))
    expect figures(home)[..7].join(" | ")
      == "$80.00 | Rent is up to date | $0.00 | $50.00 | 2 fees charged in all | $30.00 | 1 charge to pay"
    home.click("Payments")
    expect home.texts(css("tbody td"))[2] == "Feb 2027 fee, Charge #1"
    for tab in [office, home] { tab.click("Credits and charges") }
    expect charge_card(home)
      == "Charge #1 | Owed | Added Mar 15, 2027 | Water | $80.00 | Payment #5, arrived Apr 10, 2027 | $50.00 | Still to pay | $30.00"
    expect not home.is_visible("Cancel charge #1") and not home.is_visible("Manage")

    office.click("Cancel charge #1")
    office.type("Reason, which the tenant will see", "Misread")
    office.click("Cancel it")
    wait(3s)
    expect charge_card(home)
      == "Charge #1 | Cancelled | Added Mar 15, 2027 | Water | $80.00 | Cancelled Apr 10, 2027: “Misread”"
    expect figures(home)[0] == "$0.00" and office.count(css("[data-charge] button")) == 0
  })
}

test "a charge is added once, whatever the network does" with scenarios, test_tabs {
  play(() => {
    id = paid_up()
    tab = managing(id, "Add a charge")
    tab.type("Amount", "80")
    tab.type("Reason, which the tenant will see", "Water")
    tab.set_network(each(:lost_request(1), :lost_reply(1), :repeat(5s)))
    expect mails_from(() => tab.click("Add charge")) == 1
    wait(45s)
    expect shown(id).charges.size == 1 and figures(tab)[0] == "$80.00"
  })
}

test "the overview shows unpaid charges apart from fees, even once a tenancy has ended"
    with scenarios, test_tabs {
  play(() => {
    id = having_paid([sent(2_000, "01-01")], today: "03-10")
    end_with(id, month_of(2))
    charge(id, 250, reason: "Damage")
    tab = signed_in("admin").open_tab("/")
    expect tab.texts(css(".stats dt"))[2..4] == ["Unpaid late fees", "Unpaid charges"]
    expect figures(tab)[4..8] == ["$0.00", "0 tenancies", "$250.00", "1 tenancy"]
    expect tab.texts(css("tbody td"))[3..] == ["Owes charges", "$0.00", "$250.00"]
  })
}
