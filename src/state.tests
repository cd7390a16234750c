// These tests break each rule in `State.rules` on purpose. The mutations never do, so nothing else
// would notice if a rule were weakened or removed.
import ./tenancy { day, flat }

// Returns the rule that this edit breaks, starting from a State in which Ann rents the flat. The
// user "lee" is a landlord.
fn broken_by(user_id: Str, make_edit: fn(edit State)) -> Text? {
  var before = State {}
  before.tenancies.insert("flat", Private("ann", flat()))
  role: Role = if user_id == "lee" { :landlord } else { :tenant }
  var after = copy before
  var tx = saved_state.fake_tx(user_id, day("2027-03-01").start_of_day(), role.rank())
  make_edit(edit after)
  saved_state.run_rules(before, after, edit tx)
  tx.broken_rule.map(rule => "{rule.text()}")
}

test "only a landlord sets someone else's name" {
  expect broken_by(each("ann", "lee"), db => db.names.put("ann", "Ann")) is none
  expect broken_by("bo", db => db.names.put("ann", "Ann"))
    == "only a landlord sets someone else's name"
}

test "only a landlord changes the settings" {
  expect broken_by("lee", db => { db.settings.how_to_pay = "To me" }) is none
  expect broken_by("ann", db => { db.settings.how_to_pay = "To me" })
    == "only a landlord changes the settings"
}

test "only a landlord adds or changes a tenancy" {
  rule = "only a landlord adds or changes a tenancy"
  (id, row) = (each("flat", "new"), Private("ann", Tenancy { ..flat(), home: "The loft" }))
  expect broken_by("lee", db => db.tenancies.put(id, row)) is none
  expect broken_by("ann", db => db.tenancies.put(id, row)) == rule
  expect broken_by("ann", db => db.tenancies.remove("flat")) == rule
}

test "a tenancy never passes to another tenant" {
  expect broken_by("lee", db => db.tenancies.put("flat", Private("bo", flat())))
    == "a tenancy never passes to another tenant"
}

test "a day ends at the landlord's midnight" {
  (midnight, new_york) =
    (day("2027-03-07").start_of_day(), Settings { time_zone: "America/New_York" })
  expect Settings {}.today(midnight) == day("2027-03-07")
  expect new_york.today(midnight + 5h - 1s) == day("2027-03-06")
  expect new_york.today(midnight + 5h) == day("2027-03-07")
}
