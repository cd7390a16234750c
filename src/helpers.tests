// The helpers that tests of several subjects share. One that serves a single subject stays beside
// its tests, and `play` is in main.tests.
import calls { CallError, Seen }
import email { Email }
import test_tabs { BrowserTab, css }
import time { Date, YearMonth }
import server/scenarios {
  Checkpoint, TestClient, anonymous, as_user, becomes_true, checkpoint, last_as_reply, wait,
}
import ../share/money { Amount, Money }
import ./account
import ./charges
import ./credits
import ./decisions
import ./moves
import ./payment { Entry, ForFees, Payment, Reason, Status, Transfer }
import ./people
import ./rent_book { PaymentVersion, RentBook }
import ./reports
import ./reset
import ./roles { Role }
import ./spreadsheet
import ./statements { Statement }
import ./tenancies { Agreement, NewTenancy }
import ./tenancy { Tenancy, Terms }

// ## Plain values

pub fn day(text: Str) -> Date { Date.parse(text) else panic("that isn't a date") }

pub fn month_of(number: time.Month) -> YearMonth { YearMonth { year: 2027, month: number } }

pub const usual_terms = Terms { rent: 1_000, grace_days: 5, late_fee: 50 }

pub fn flat() -> Tenancy {
  Tenancy { home: "The flat", first_due: day("2027-01-01"), first_terms: usual_terms }
}

pub fn sent(amount: Amount, on: Str, for_fees: ForFees? = none) -> Transfer {
  Transfer { amount, arrived_on: day("2027-{on}"), for_fees }
}

pub fn seen(tenancy_id: Str, number: Int, revision: Int = 0) -> Seen<PaymentVersion> {
  Seen.of(PaymentVersion { tenancy_id, number, revision })
}

// The flat's book, with these payments confirmed, and then the others.
pub fn book_with(confirmed: [Transfer], others: List<(Status, Transfer)> = []) -> RentBook {
  var book = RentBook { id: "flat", tenant_id: "ann", tenancy: flat(), payments: Map() }
  for (status, transfer) in confirmed.map(it => (Status.confirmed, it)) + others {
    latest = Entry { status, transfer, note: "", author_id: "", at: Moment.epoch() }
    number = book.next_number()
    book.payments[number] = Payment { latest }
  }

  book
}

// ## People and their mail

// `Server.FILE.NAME(…)` makes the call that the page would. A client's `send` sends it and returns
// the result, or fails as it would on the page. `post_call` returns the whole reply.

// The settings in `play` add a landlord, who is `signed_in("admin")`.
pub fn signed_in(name: Str) -> TestClient {
  signing_in = Server.account.sign_in("{name}@example.com", "a-password")
  as_user(name).with_login(anonymous().post_call(signing_in))
}

// Returns someone whom the landlord has invited, and their account's id.
pub fn invited(name: Str, role: Role = :tenant) -> (TestClient, Text) {
  (admin, since) = (signed_in("admin"), checkpoint())
  admin.send(Server.people.invite(name, "{name}@example.com", role))
  accept(mailed_code(name, since))
  (signed_in(name), id_of(admin, name))
}

pub fn id_of(staff: TestClient, name: Str) -> Text {
  everyone = staff.send(Server.people.list())
  copy (everyone.first_where(it => it.email == "{name}@example.com") else panic("not listed")).id
}

// Uses an invitation's link.
pub fn accept(code: Str) {
  anonymous().send(Server.reset.set_password(code, "a-password"))
}

// Returns the code that ends the link in the newest mail to them.
pub fn mailed_code(name: Str, since: Checkpoint) -> Text {
  to_them: Text = "MAIL {name.lower_ascii()}@example.com"
  expect becomes_true(20s, () => not since.outgoing_calls(to_them).is_empty())
  line = copy last_as_reply(since.outgoing_calls(to_them)).body.lines()[0]
  Text(line.cut('#').1 else panic("it starts with a link"))
}

// Returns how many mails Ann is sent because of this.
pub fn mails_from(change: fn()) -> Int {
  wait(10s)
  since = checkpoint()
  change()
  wait(10s)
  since.outgoing_calls("MAIL ann@example.com").size
}

// ## Tenancies to start from

// The rent is 1,000 from January 1, with five days of grace and a fee of 50. A scene starts on
// March 1, so until something is paid, January and February are late and March is due.
pub fn new_tenancy(name: Str) -> NewTenancy {
  NewTenancy {
    name,
    email: Email.read("{name}@example.com") else panic("that's an address"),
    home: "{name}'s flat",
    first_due: day("2027-01-01"),
    terms: usual_terms,
  }
}

// Returns a tenant who has accepted their invitation, and their tenancy's id.
pub fn moved_in(
  name: Str,
  first_due: Str = "01-01",
  terms: Terms = usual_terms,
) -> (TestClient, Text) {
  tenancy = NewTenancy { ..new_tenancy(name), first_due: day("2027-{first_due}"), terms }
  since = checkpoint()
  id = signed_in("admin").send(Server.tenancies.add(tenancy))
  accept(mailed_code(name, since))
  (signed_in(name), id)
}

// Begins a scene. It waits for that day of 2027, moves Ann in and records these payments, and
// returns her tenancy's id.
pub fn having_paid(
  transfers: [Transfer],
  today: Str = "03-01",
  first_due: Str = "01-01",
  terms: Terms = usual_terms,
) -> Text {
  wait(time.days_between(day("2027-03-01"), day("2027-{today}")) * 24h)
  (_, id) = moved_in("ann", first_due: first_due, terms: terms)
  for transfer in transfers { record(id, transfer) }
  id
}

// It's March 10, and each month has been paid on its due date.
pub fn paid_up() -> Text {
  having_paid(["01-01", "02-01", "03-01"].map(on => sent(1_000, on)), today: "03-10")
}

// It's March 10. January's rent came late, so its fee of 50 is all that's owed.
pub fn owing_a_fee() -> Text {
  having_paid(["01-10", "02-01", "03-01"].map(on => sent(1_000, on)), today: "03-10")
}

// January is 400 short. That takes 400 of February's payment, and a third one pays half a fee.
pub fn fallen_behind() -> (TestClient, Text) {
  id = having_paid([sent(600, "01-03"), sent(1_000, "02-01"), sent(425, "02-10", for_fees: 25)])
  (signed_in("ann"), id)
}

// Adds a second tenancy for Ann.
pub fn add_garage(first_due: Str = "2027-01-01") -> Text {
  signed_in("admin").send(Server.tenancies.add(NewTenancy {
    ..new_tenancy("ann"),
    home: "Garage",
    first_due: day(first_due),
    terms: Terms { ..usual_terms, rent: 100, late_fee: 10 },
  }))
}

// It's March 10. Ann has reported the flat's February rent on her garage, where it's confirmed as
// payment #2. Returns the flat and the garage.
pub fn misfiled(february: Transfer = sent(1_000, "02-01")) -> (Text, Text) {
  (flat, garage) =
    (having_paid([sent(1_000, "01-01"), sent(1_000, "03-01")], today: "03-10"), add_garage())
  landlord = signed_in("admin")
  landlord.send(Server.decisions.record(garage, sent(300, "01-01")))
  signed_in("ann").send(Server.reports.report(garage, february, note: "February"))
  landlord.send(Server.decisions.confirm(seen(garage, 2), february))
  (flat, garage)
}

// ## What a landlord does

pub fn record(id: Str, transfer: Transfer, is_separate: Bool = false) {
  signed_in("admin").send(Server.decisions.record(id, transfer, is_separate: is_separate))
}

pub fn correct(id: Str, number: Int, transfer: Transfer, note: Str = "As the bank has it") {
  signed_in("admin").send(Server.decisions.confirm(current(id, number), transfer, note: note))
}

pub fn move_to(to: Str, from: Str, number: Int, reason: Reason = "Meant for the flat") {
  signed_in("admin").send(Server.moves.move(current(from, number), to, reason))
}

pub fn credit(id: Str, month: time.Month, amount: Amount, reason: Reason = "Repair") {
  signed_in("admin").send(Server.credits.give(id, month_of(month), amount, reason))
}

pub fn charge(id: Str, amount: Amount, reason: Reason = "Water") {
  signed_in("admin").send(Server.charges.add(id, amount, reason))
}

pub fn set_rent(id: Str, month: time.Month, rent: Amount) {
  (landlord, terms) = (signed_in("admin"), Terms { ..usual_terms, rent })
  landlord.send(Server.tenancies.set_terms(agreed(landlord, id), month_of(month), terms))
}

pub fn end_with(id: Str, last_month: YearMonth?) {
  landlord = signed_in("admin")
  landlord.send(Server.tenancies.set_last_month(agreed(landlord, id), last_month))
}

// Sends an amount and a reason that the page's types can't hold, and then ones that they can.
pub fn statuses_at_limits(export: Str, other_fields: Str) -> List<Int> {
  entries: List<(Text, Text)> = [
    ("0", "Why"),
    ("1000000.01", "Why"),
    ("1", " "),
    ("1", "x".repeat(201)),
    ("1000000", "x".repeat(200)),
  ]

  entries.map(((amount, reason)) => {
    body = "\{{other_fields},\"amount\":{amount},\"reason\":\"{reason}\"}"
    Int(signed_in("admin").post("/_calls/{export}", body).status())
  })
}

// Returns why the caller is asked whether it's a separate payment, or none if the call is saved.
pub fn question(call: fn() fails CallError) -> Text? {
  call() catch refusal {
    expect refusal.code == "lookalike"
    return refusal.message
  }

  none
}

// ## Reading a statement

pub fn shown(id: Str) -> Statement { signed_in("ann").send(Server.statements.statement(id)) }

// With nothing paid, that's three rents and two fees, or 3,100.
pub fn owed(tenant: TestClient, id: Str) -> Money {
  tenant.send(Server.statements.statement(id)).balance.owed
}

pub fn owed_and_ahead(id: Str) -> (Money, Money) {
  balance = shown(id).balance
  (balance.owed, balance.ahead)
}

pub fn statuses(id: Str) -> List<Status> { shown(id).payments.map(it => it.latest.status) }

pub fn agreed(client: TestClient, id: Str) -> Seen<Agreement> {
  Seen.of(client.send(Server.statements.statement(id)).agreement)
}

// A payment as it stands now.
pub fn current(id: Str, number: Int) -> Seen<PaymentVersion> {
  Seen.of(signed_in("admin").send(Server.statements.statement(id)).payments[number - 1].version)
}

// The CSV writer is free to put quotes around any cell.
pub fn sheet_rows(id: Str) -> List<Text> {
  signed_in("ann")
    .send(Server.spreadsheet.as_csv(id))
    .replace(`"`, "")
    .lines()[1..]
    .map(it => Text(it))
}

// The flat and the garage stand as `misfiled` left them.
pub fn is_as_it_began(flat: Str, garage: Str) -> Bool {
  owed_and_ahead(flat) == (1_100, 0) and owed_and_ahead(garage) == (0, 1_000)
}

pub fn is_settled(id: Str) -> Bool {
  owed_and_ahead(id) == (0, 0) and sheet_rows(id).last()?.ends_with(",0.00") == true
}

// ## On the page

pub fn sign_in_by_form(tab: BrowserTab, name: Str, password: Str) {
  tab.type("Email", "{name}@example.com")
  tab.type("Password", password)
  tab.click("Sign in")
}

pub fn managing(id: Str, change: Str) -> BrowserTab {
  tab = signed_in("admin").open_tab("/tenancies/{id}")
  tab.click("Manage")
  tab.click(change)
  tab
}

pub fn fill_in(tab: BrowserTab, amount: Str, on: Str) {
  tab.type("Amount", amount)
  tab.type("Day the money arrived", "2027-{on}")
}

pub fn figures(tab: BrowserTab) -> List<Text> { tab.texts(css(".stats dd")) }

// Returns the texts of what matches `selector` in one month of 2027.
pub fn in_month(tab: BrowserTab, month: Str, selector: Str) -> List<Text> {
  tab.texts(css("[data-month='2027-{month}'] {selector}"))
}
