// Runs generated steps through the real server and through a plain list of payments. The proofs
// stop at the exports, and mostly say what a call does if it succeeds. This says which ones must.
import calls { Seen }
import time
import server/scenarios { TestClient, kill, start, wait }
import ../share/money { Money }
import ./charges
import ./credits
import ./helpers { month_of, moved_in, new_tenancy, seen, sheet_rows, signed_in }
import ./ledger { BilledCharge }
import ./ledger_model { Desk, Drawn, Notes, as_notes, file_by_hand, four_bills, nth_day }
import ./main { play }
import ./moves
import ./payment { ForFees, Status, Transfer }
import ./reports
import ./tenancies

// Steps pick among the first three payments, so that they often meet the same one.
type Index = Int where 0 <= it <= 2

type Step =
  | report(Drawn)
  | record(Drawn)
  | withdraw(Index)
  | confirm(Index)
  | correct(Index, Drawn)
  | reject(Index)
  | waive(Index)
  | credit(Index, Notes)
  | charge(Notes)
  | cancel(Index)
  | move(Index)
  | switch  // The later steps are on the other statement, as they are after a move.
  | restart

type Steps = List<Step> where it.size <= 16

data Listed {
  status: Status,
  money: Drawn,
  reported: Drawn? = none,
  revision: Int = 0,
  brought: Int = 0,  // how many entries it has from earlier statements
}

data Model {
  id: Text,
  payments: List<Listed> = [],
  bills: List<ledger.Bill>,
  charges: List<BilledCharge> = [],
}

fn as_transfer(money: Drawn) -> Transfer {
  Transfer {
    amount: Money(50) * money.notes,
    arrived_on: nth_day(money.on),
    for_fees: ForFees.of(Money(50) * money.notes_for_fees()),
  }
}

fn Model.desk(self) -> Desk {
  confirmed = @payments.filter(it => it.status is :confirmed)
  file_by_hand(confirmed.map(it => it.money), @bills, @charges)
}

fn Listed.may_become(self, status: Status, money: Drawn) -> Bool {
  is_raised = @reported is some(report) and money.notes_for_fees() > report.notes_for_fees()
  is_news = status != @status or as_transfer(money) != as_transfer(@money)
  if status is :withdrawn {
    @status is :reported
  } else {
    @status is not :withdrawn | :moved and is_news and not is_raised
  }
}

// Gives a payment its next entry in both, and expects the server to refuse just what the model
// does.
fn Model.follow_up(
  edit self,
  i: Index,
  status: Status,
  corrected: Drawn?,
  user: TestClient,
  id: Str,
) {
  if i >= @payments.size { return }
  listed = copy @payments[i]
  (money, version) = (corrected else listed.money, seen(id, i + 1, revision: listed.revision))
  call = match status {
    :confirmed =>
      Server.decisions.confirm(version, as_transfer(money), note: "Seen", is_separate: true)
    :rejected => Server.decisions.reject(version, "Not seen")
    else => Server.reports.withdraw(version)
  }

  if listed.may_become(status, money) {
    user.send(call)
    @payments[i] = Listed { ..listed, status, money, revision: listed.revision + 1 }
  } else {
    expect user.send(call) fails e and e.kind is :invalid
  }
}

// Returns whether the payment has moved.
fn Model.move(edit self, i: Index, edit other: Model, landlord: TestClient) -> Bool {
  listed = copy (@payments.get(i) else return false)
  version = seen(@id, i + 1, revision: listed.revision)
  moving = Server.moves.move(version, other.id, "Misfiled", is_separate: true)
  if listed.status is not :confirmed {
    expect landlord.send(moving) fails e and e.kind is :invalid
    return false
  }

  landlord.send(moving)
  @payments[i] = Listed { ..listed, status: :moved, revision: listed.revision + 1 }
  other.payments.push(Listed {
    ..listed,
    revision: 0,
    brought: listed.brought + listed.revision + 1,
  })

  true
}

fn Model.switch(edit self, edit other: Model) { other = replace(edit self, copy other) }

fn Model.take_step(
  edit self,
  step: Step,
  edit other: Model,
  tenant: TestClient,
  landlord: TestClient,
) {
  id = copy @id
  match step {
    :report(money) => {
      tenant.send(Server.reports.report(id, as_transfer(money), is_separate: true))
      @payments.push(Listed { status: :reported, money, reported: money })
    }
    :record(money) => {
      landlord.send(Server.decisions.record(id, as_transfer(money), is_separate: true))
      @payments.push(Listed { status: :confirmed, money })
    }
    :withdraw(i) => @follow_up(i, :withdrawn, none, tenant, id)
    :confirm(i) => @follow_up(i, :confirmed, none, landlord, id)
    :correct(i, money) => @follow_up(i, :confirmed, money, landlord, id)
    :reject(i) => @follow_up(i, :rejected, none, landlord, id)
    :waive(i) => {
      waiving = Server.waivers.waive(id, month_of(i + 1), "Ill")
      if @desk().envelopes[i].notes_short > 0 and @bills[i].late_fee > 0 {
        landlord.send(waiving)
        @bills[i].late_fee = 0
      } else {
        expect landlord.send(waiving) fails e and e.kind is :invalid
      }
    }
    :credit(i, notes) => {
      giving = Server.credits.give(id, month_of(i + 1), Money(50) * notes, "Repair")
      if Money(50) * notes <= @bills[i].rent {
        landlord.send(giving)
        @bills[i].rent -= Money(50) * notes
      } else {
        expect landlord.send(giving) fails e and e.kind is :invalid
      }
    }
    :charge(notes) => {
      landlord.send(Server.charges.add(id, Money(50) * notes, "Water"))
      @charges.push(BilledCharge { added_on: time.date(Clock.now()), amount: Money(50) * notes })
    }
    :cancel(i) => if i < @charges.size {
      cancelling = Server.charges.cancel(id, i + 1, "Misread")
      if @charges[i].amount > 0 {
        landlord.send(cancelling)
        @charges[i].amount = 0
      } else {
        expect landlord.send(cancelling) fails e and e.kind is :invalid
      }
    }
    :move(i) => if @move(i, edit other, landlord) {
      @expect_shown(tenant.send(Server.statements.statement(id)))
      @switch(edit other)
    }
    :switch => @switch(edit other)
    :restart => {
      kill()
      start([])
    }
  }
}

fn Model.expect_shown(self, statement: statements.Statement) {
  expect statement.payments.map(it => (it.latest.status, it.latest.transfer, it.earlier.size))
    == @payments.map(it => (it.status, as_transfer(it.money), it.brought + it.revision))

  // The envelopes count just the confirmed payments, from 1.
  numbers =
    List.filled_by(@payments.size, i => i + 1).filter(n => @payments[n - 1].status is :confirmed)
  desk = @desk()
  var owed = Money(0), billed = Money(0)
  for i, envelope in desk.envelopes {
    (line, bill) = (statement.months[i], envelope.bill)
    fee = if envelope.notes_short > 0 { bill.late_fee } else { 0 }
    expect line.shortfall == Money(50) * envelope.notes_short and line.fee == fee
    expect as_notes(line.rent_parts) == envelope.rent.map(n => numbers[n - 1])
    expect as_notes(line.fee_parts) == envelope.fee.map(n => numbers[n - 1])
    owed += bill.rent + fee - Money(50) * (envelope.rent.size + envelope.fee.size)
    billed += bill.rent + fee
  }

  expect statement.charges.size == @charges.size
  for i, slip in desk.slips {
    expect as_notes(statement.charges[i].parts) == slip.notes.map(n => numbers[n - 1])
    owed += slip.charge.amount - Money(50) * slip.notes.size
    billed += slip.charge.amount
  }

  net = billed - numbers.sum(n => Money(50) * @payments[n - 1].money.notes)
  expect statement.balance.owed == owed and owed - statement.balance.ahead == net
  expect sheet_rows(statement.id).last()?.ends_with(",{net}") == true
}

test "the server agrees with a plain list of payments" (
  first: Drawn,
  steps: Steps,
  early_charge: Notes?,
  starts_with_move: Bool,
) with scenarios {
  set_time_limit(2m)
  play(() => {
    (_, id) = moved_in("ann")
    var model = Model { id, bills: four_bills() }
    var other = Model {
      ..model,
      id: signed_in("admin").send(Server.tenancies.add(new_tenancy("ann"))),
    }

    if early_charge is some(notes) {  // It's March 1, so this comes between two fees.
      model.take_step(:charge(notes), edit other, signed_in("ann"), signed_in("admin"))
    }

    wait(nth_day(111).start_of_day() - Clock.now())
    (ann, landlord) = (signed_in("ann"), signed_in("admin"))
    for each_id in [id, other.id] {
      agreement = Seen.of(ann.send(Server.statements.statement(each_id)).agreement)
      landlord.send(Server.tenancies.set_last_month(agreement, month_of(4)))
    }

    // Few generated steps would otherwise meet a payment that has moved.
    opening: List<Step> = if starts_with_move { [:confirm(0), :move(0)] } else { [] }
    for step in [Step.report(first)] + opening + steps {
      model.take_step(step, edit other, ann, landlord)
      model.expect_shown(ann.send(Server.statements.statement(model.id)))
    }

    other.expect_shown(ann.send(Server.statements.statement(other.id)))
  })
}
