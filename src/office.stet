// The landlord's settings, which apply to every tenancy.
import calls { Edit }
import tzdata
import server/backend { Staff }
import ../share/money { Currency }
import ./state { Instructions, State }

pub data Settings {
  currency: Currency = :usd,
  time_zone: Text? = none,
  how_to_pay: Instructions = "",
}

fn Settings.new(saved: state.Settings) -> Settings {
  Settings { currency: saved.currency, time_zone: saved.time_zone, how_to_pay: saved.how_to_pay }
}

export query settings(_: Staff, db: State) -> Settings { Settings(db.settings) }

export query time_zones(_: Staff) -> List<Text> { tzdata.names() }

export mutation change_settings(_: Staff, edit db: State, change: Edit<Settings>) -> Settings {
  Settings { currency, time_zone, how_to_pay } = change.over(Settings(db.settings))
  if time_zone is some(name) and tzdata.load(name) is none {
    fail calls.invalid("Choose a time zone from the list.")
  }

  db.settings = state.Settings { currency, time_zone, how_to_pay }
  Settings(db.settings)
}
