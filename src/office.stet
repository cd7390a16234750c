// The landlord's settings, which apply to every tenancy.
import calls { Edit }
import time { Date }
import tzdata
import server/backend { Now, Staff, User }
import ../share/money { Currency }
import ./access
import ./rent_book { RentBook }
import ./state { Instructions, State }

pub data Settings {
  currency: Currency = :usd,
  time_zone: Text? = none,
  how_to_pay: Instructions = "",
}

fn Settings.new(saved: state.Settings) -> Settings {
  Settings { currency: saved.currency, time_zone: saved.time_zone, how_to_pay: saved.how_to_pay }
}

export query settings(_: Staff, db: State) -> Settings { Settings(db.settings) }

export query time_zones(_: Staff) -> List<Text> { tzdata.names() }

export mutation change_settings(
  landlord: Staff,
  now: Now,
  edit db: State,
  change: Edit<Settings>,
) -> Settings {
  Settings { currency, time_zone, how_to_pay } = change.over(Settings(db.settings))
  if time_zone is some(name) and tzdata.load(name) is none {
    fail calls.invalid("Choose a time zone from the list.")
  }

  chosen = state.Settings { currency, time_zone, how_to_pay }
  (today, today_there) = (db.settings.today(now), chosen.today(now))
  if today_there < today {
    books = access.all_books(db, User.of_staff(landlord)) else panic("staff are landlords")
    if books.any(book => has_happened_since(book, today_there, today)) {
      fail calls.invalid(
        "It's still {today_there} there, and something has fallen due or been paid since. Try again after midnight there."
      )
    }
  }

  db.settings = chosen
  Settings(db.settings)
}

// Going back to such a day would put a payment or a charge in the future, or let the terms of a
// month that's already due be made harsher.
fn has_happened_since(book: RentBook, day: Date, today: Date) -> Bool {
  entries = book.payments.map((_, payment) => payment.latest)
  was_paid = entries.any(it => it.status is :confirmed and it.transfer.arrived_on > day)
  fell_due = book.tenancy.bills(today).any(bill => day < bill.due <= today)
  was_charged = book.tenancy.charges.any(it => it.cancellation is none and it.added_on > day)
  was_paid or was_charged or (fell_due and not entries.is_empty())
}
