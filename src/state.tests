// These tests break each rule in `State.rules` on purpose. The mutations never do, so nothing else
// would notice if a rule were weakened or removed.
import ./helpers { day, flat, month_of, sent, usual_terms }
import ./payment { Entry, Status }
import ./tenancy { Cancellation, Credit, Terms, Waiver }

// Returns the rule that this edit breaks, starting from a State in which Ann rents the flat. Her
// first payment is waiting, her second is confirmed, and her third is waiting with 50 for fees.
// The user "lee" is a landlord.
fn broken_by(user_id: Str, make_edit: fn(edit State)) -> Text? {
  var before = State {}
  before.tenancies.insert("flat", Private("ann", flat()))
  before.payments.insert(("flat", 1), Private("ann", report()))
  before.payments.insert(("flat", 2), Private("ann", report().then(entry(:confirmed))))
  with_fees = entry(:reported, sent(550, "02-20", for_fees: 50))
  before.payments.insert(("flat", 3), Private("ann", Payment { latest: with_fees }))
  role: Role = if user_id == "lee" { :landlord } else { :tenant }
  var after = copy before
  var tx = saved_state.fake_tx(user_id, day("2027-03-01").start_of_day(), role.rank())
  make_edit(edit after)
  saved_state.run_rules(before, after, edit tx)
  tx.broken_rule.map(rule => "{rule.text()}")
}

fn entry(status: Status, transfer: Transfer = sent(1_000, "01-02")) -> Entry {
  Entry { status, transfer, note: "", author_id: "", at: Moment.epoch() }
}

fn report() -> Payment { Payment { latest: entry(:reported) } }

fn broken_by_entry(user_id: Str, number: Int, added: Entry) -> Text? {
  broken_by(user_id, db => {
    row = db.payments.get(("flat", number)) else panic("Ann has two payments")
    db.payments.put(("flat", number), Private("ann", inside(row).then(added)))
  })
}

test "only a landlord sets someone else's name" {
  expect broken_by(each("ann", "lee"), db => db.names.put("ann", "Ann")) is none
  expect broken_by("bo", db => db.names.put("ann", "Ann"))
    == "only a landlord sets someone else's name"
}

test "only a landlord changes the settings" {
  expect broken_by("lee", db => { db.settings.how_to_pay = "To me" }) is none
  expect broken_by("ann", db => { db.settings.how_to_pay = "To me" })
    == "only a landlord changes the settings"
}

test "only a landlord adds or changes a tenancy" {
  rule = "only a landlord adds or changes a tenancy"
  (id, row) = (each("flat", "new"), Private("ann", Tenancy { ..flat(), home: "The loft" }))
  expect broken_by("lee", db => db.tenancies.put(id, row)) is none
  expect broken_by("ann", db => db.tenancies.put(id, row)) == rule
  expect broken_by("ann", db => db.tenancies.remove("flat")) == rule
}

test "a tenancy never passes to another tenant" {
  expect broken_by("lee", db => db.tenancies.put("flat", Private("bo", flat())))
    == "a tenancy never passes to another tenant"
}

test "a month that's due never gets harsher terms" {
  dearer = Tenancy { ..flat(), first_terms: Terms { ..usual_terms, rent: 1_001 } }
  harsher = each(dearer, Tenancy { ..flat(), first_due: day("2026-12-01") })
  expect broken_by("lee", db => db.tenancies.put("flat", Private("ann", harsher)))
    == "a month that's due never gets harsher terms"
}

// Returns the rule that a landlord breaks by changing a tenancy on March 1.
fn broken_by_change(was: Tenancy, now: Tenancy) -> Text? {
  var before = State {}, after = State {}
  before.tenancies.insert("flat", Private("ann", was))
  after.tenancies.insert("flat", Private("ann", now))
  var tx = saved_state.fake_tx("lee", day("2027-03-01").start_of_day(), Role.landlord.rank())
  saved_state.run_rules(before, after, edit tx)
  tx.broken_rule.map(rule => "{rule.text()}")
}

test "a month that's added when it's due draws no fee" {
  expect broken_by_change(Tenancy { ..flat(), last_month: month_of(3) }, flat()) is none
  expect broken_by_change(Tenancy { ..flat(), last_month: month_of(each(1, 2)) }, flat())
    == "a month that's added when it's due draws no fee"
  expect broken_by_change(Tenancy { ..flat(), added_when_due: [month_of(2)] }, flat())
    == "a month that's added when it's due draws no fee"
}

test "a waived fee stays waived" {
  waived = Tenancy { ..flat(), waivers: [Waiver { month: month_of(1), reason: "Ill" }] }
  expect broken_by_change(waived, flat()) == "a waived fee stays waived"
}

test "a credit is never taken back" {
  given = Credit { month: month_of(1), amount: 120, reason: "Repair", given_on: day("2027-03-01") }
  twice = Tenancy { ..flat(), credits: [given, given] }
  expect broken_by_change(flat(), twice) is none
  credits: List<Credit> = each([given], [given, Credit { ..given, amount: 119 }])
  expect broken_by_change(twice, Tenancy { ..twice, credits }) == "a credit is never taken back"
}

const water = Charge { amount: 80, reason: "Water", added_on: day("2027-03-01") }

fn cancelled(charge: Charge, reason: Str = "Misread") -> Charge {
  Charge { ..charge, cancellation: Cancellation { reason, day: day("2027-03-01") } }
}

fn broken_by_charges(was: List<Charge>, now: List<Charge>) -> Text? {
  broken_by_change(Tenancy { ..flat(), charges: was }, Tenancy { ..flat(), charges: now })
}

test "a charge is never edited, restored or removed" {
  expect broken_by_charges([water], [cancelled(water)]) is none
  (was, now): (Charge, List<Charge>) = each(
    (water, []),
    (water, [Charge { ..water, amount: 81 }]),
    (water, [cancelled(Charge { ..water, reason: "Gas" })]),
    (cancelled(water), [water]),
    (cancelled(water), [cancelled(water, reason: "Again")]),
  )
  expect broken_by_charges([was], now) == "a charge is never edited, restored or removed"
}

test "a charge is dated the day that it's added" {
  misdated = Charge { ..water, added_on: day(each("2027-02-28", "2027-03-02")) }
  expect broken_by_charges([misdated], [misdated, water]) is none
  expect broken_by_charges([water], [water, misdated])
    == "a charge is dated the day that it's added"
}

test "only a landlord confirms, rejects or moves a payment" {
  rule = "only a landlord confirms, rejects or moves a payment"
  (decision, tenant) = (entry(each(:confirmed, :rejected)), each("ann", "bo"))
  expect broken_by_entry("lee", 1, decision) is none
  expect broken_by_entry(tenant, 1, decision) == rule
  expect broken_by(tenant, db => db.payments.put(("flat", 2), Private("ann", departure()))) == rule
}

test "only the tenant withdraws a report, and only while it's waiting" {
  expect broken_by_entry("ann", 1, entry(:withdrawn)) is none
  expect broken_by_entry(each("lee", "bo"), 1, entry(:withdrawn))
    == "only the tenant reports or withdraws a payment"
  expect broken_by_entry("ann", 2, entry(:withdrawn))
    == "a tenant changes a payment only while it's waiting"
}

test "nothing is erased from a payment's history" {
  rule = "nothing is erased from a payment's history"
  rewritten = Private("ann", Payment { latest: entry(:confirmed) })
  expect broken_by("lee", db => db.payments.put(("flat", 1), rewritten)) == rule
  expect broken_by("lee", db => db.payments.remove(("flat", 2))) == rule
}

test "no payment counts from a day in the future" {
  expect broken_by_entry("lee", 1, entry(:confirmed, sent(1, "03-01"))) is none
  expect broken_by_entry("lee", 1, entry(:confirmed, sent(1, "03-02")))
    == "no payment counts from a day in the future"
}

test "the amount for fees isn't raised above the tenant's report" {
  rule = "the amount for fees isn't raised above the tenant's report"
  expect broken_by_entry("lee", each(1, 2), entry(:confirmed, sent(1, "01-02", for_fees: 1)))
    == rule
  expect broken_by_entry("lee", 3, entry(:confirmed, sent(550, "02-20", for_fees: 50))) is none
  expect broken_by_entry("lee", 3, entry(:confirmed, sent(600, "02-20", for_fees: 50.01))) == rule

  raised = report().then(entry(:confirmed, sent(1, "01-02", for_fees: 1)))
  expect broken_by("lee", db => db.payments.put(("flat", 4), Private("ann", raised))) == rule
}

test "an upgraded payment that's above its report can still be rejected or corrected, but not raised" {
  (reported, corrected) = (sent(550, "02-20", for_fees: 550), sent(600, "02-20", for_fees: 600))
  upgraded = Payment { latest: entry(:reported, reported) }.then(entry(:confirmed, corrected))
  (added, is_raised) = each(
    (entry(:rejected, corrected), false),
    (entry(:confirmed, sent(600, "02-21", for_fees: 580)), false),
    (entry(:confirmed, sent(700, "02-20", for_fees: 600.01)), true),
  )

  var before = State {}
  before.tenancies.insert("flat", Private("ann", flat()))
  before.payments.insert(("flat", 1), Private("ann", upgraded))
  var after = copy before
  after.payments.put(("flat", 1), Private("ann", upgraded.then(added)))
  var tx = saved_state.fake_tx("lee", day("2027-03-01").start_of_day(), Role.landlord.rank())
  saved_state.run_rules(before, after, edit tx)
  expect (tx.broken_rule is not none) == is_raised
  expect upgraded.is_raised_above_report(added.transfer) == is_raised
}

const flat_2 = PaymentId { tenancy_id: "flat", number: 2 }
const garage_1 = PaymentId { tenancy_id: "garage", number: 1 }

// These are the two ends of a move of Ann's confirmed payment, from the flat to her garage.
fn departure() -> Payment {
  Payment { ..report().then(entry(:confirmed)).then(entry(:moved)), moved_to: garage_1 }
}

fn arrival() -> Payment { Payment { latest: entry(:confirmed), moved_from: [flat_2] } }

fn put_all(edit db: State, payments: [(Str, Int, Payment)]) {
  db.tenancies.put("garage", Private("ann", flat()))
  for (id, number, payment) in payments { db.payments.put((id, number), Private("ann", payment)) }
}

test "a move happens on both statements or on neither" {
  left: (Str, Int, Payment) = ("flat", 2, departure())
  arrived: (Str, Int, Payment) = ("garage", 1, arrival())
  expect broken_by("lee", db => put_all(edit db, [left, arrived])) is none

  (flat_1, flat_4) = (PaymentId { ..flat_2, number: 1 }, PaymentId { ..flat_2, number: 4 })
  saved: List<(Str, Int, Payment)> = each(
    [left],
    [arrived],
    [("flat", 2, Payment { ..departure(), moved_to: none })],
    [left, arrived, ("garage", 2, arrival())],
    [left, ("garage", 1, Payment { ..arrival(), moved_from: [] })],
    [left, ("garage", 1, Payment { ..arrival(), latest: entry(:rejected) })],
    [left, ("garage", 1, Payment { ..arrival(), latest: entry(:confirmed, sent(1_000, "01-03")) })],
    [("flat", 2, Payment { ..departure(), latest: entry(:confirmed), moved_to: none }), arrived],
    [("flat", 2, Payment { ..departure(), moved_to: flat_4 }), ("flat", 4, arrival())],
    [
      ("flat", 1, Payment { ..report().then(entry(:moved)), moved_to: garage_1 }),
      ("garage", 1, Payment { ..arrival(), moved_from: [flat_1] }),
    ],
  )

  expect broken_by("lee", db => put_all(edit db, saved))
    == "a move happens on both statements or on neither"
}

// Returns the rule that a landlord breaks by saving this payment once that move has been made.
fn broken_after_move(id: Str, number: Int, payment: Payment) -> Text? {
  var before = State {}
  before.tenancies.insert("flat", Private("ann", flat()))
  put_all(edit before, [("flat", 2, departure()), ("garage", 1, arrival())])
  var after = copy before
  put_all(edit after, [(id, number, payment)])
  var tx = saved_state.fake_tx("lee", day("2027-03-01").start_of_day(), Role.landlord.rank())
  saved_state.run_rules(before, after, edit tx)
  tx.broken_rule.map(rule => "{rule.text()}")
}

test "a move that has been made never changes" {
  (rule, rejected) = ("a move that has been made never changes", arrival().then(entry(:rejected)))
  expect broken_after_move("garage", 1, rejected) is none
  expect broken_after_move("garage", 1, Payment { ..rejected, moved_from: [] }) == rule

  revived = Payment { ..departure(), moved_to: none }.then(entry(:confirmed))
  expect broken_after_move("flat", 2, revived) == rule
}

test "a move doesn't free the amount for fees from the tenant's report" {
  raised = arrival().then(entry(:confirmed, sent(1_000, "01-02", for_fees: 1)))
  expect broken_after_move("garage", 1, raised)
    == "the amount for fees isn't raised above the tenant's report"
}

test "a payment stays with its tenancy and its tenant" {
  expect broken_by("bo", db => db.payments.put(("flat", 4), Private("bo", report())))
    == "a payment belongs to its tenancy's tenant"
  expect broken_by("lee", db => db.tenancies.remove("flat"))
    == "a tenancy that has payments isn't deleted"
}

test "a day ends at the landlord's midnight" {
  (midnight, new_york) =
    (day("2027-03-07").start_of_day(), Settings { time_zone: "America/New_York" })
  expect Settings {}.today(midnight) == day("2027-03-07")
  expect new_york.today(midnight + 5h - 1s) == day("2027-03-06")
  expect new_york.today(midnight + 5h) == day("2027-03-07")
}
