pub fn day(text: Str) -> Date { Date.parse(text) else panic("that isn't a date") }

pub const usual_terms = Terms { rent: 1_000, grace_days: 5, late_fee: 50 }

pub fn flat() -> Tenancy {
  Tenancy { home: "The flat", first_due: day("2027-01-01"), first_terms: usual_terms }
}

test "rent that's due on the 31st is due on a short month's last day, and grace runs on from that" {
  bills = Tenancy { ..flat(), first_due: day("2027-12-31") }.bills(day("2028-01-01"))[..4]
  expect bills.map(it => "{it.due}") == ["2027-12-31", "2028-01-31", "2028-02-29", "2028-03-31"]
  expect bills.map(it => "{it.deadline}")
    == ["2028-01-05", "2028-02-05", "2028-03-05", "2028-04-05"]
}
