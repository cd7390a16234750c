// What a landlord and a tenant have agreed.
import time { Date }
import ../share/money { Amount, FeeAmount }

pub type Home = Text
  where not it.is_blank() and it.char_count() <= 100, "Enter an address of up to 100 characters."

pub type GraceDays = Int where 0 <= it <= 30, "Enter from 0 to 30 days."

pub data Terms { rent: Amount, grace_days: GraceDays, late_fee: FeeAmount }

pub data Tenancy {
  home: Home,
  first_due: Date,  // Each later rent is due on the same day of its month.
  first_terms: Terms,
}
