pub fn day(text: Str) -> Date { Date.parse(text) else panic("that isn't a date") }

pub const usual_terms = Terms { rent: 1_000, grace_days: 5, late_fee: 50 }

pub fn flat() -> Tenancy {
  Tenancy { home: "The flat", first_due: day("2027-01-01"), first_terms: usual_terms }
}
