// What the server saves, and the rules that every change has to follow.
part payment_rules
part state_spec
part tenancy_rules

import time { Date }
import tzdata
import server/members
import server/private_rows { Private }
import server/saved_state
import server/store
import ../share/money { Currency }
import ./payment { Entry, Payment, PaymentId, Transfer }
import ./roles { Role }
import ./tenancy { Charge, Tenancy }

pub type UserName = Text
  where not it.is_blank() and it.char_count() <= 100, "Enter a name of up to 100 characters."

pub type Instructions = Text where it.char_count() <= 500, "Keep this to 500 characters."

pub data Settings {
  currency: Currency = :usd,
  time_zone: Text? = none,  // Days go by UTC until the landlord has chosen.
  how_to_pay: Instructions = "",
}

pub fn Settings.today(self, now: Moment) -> Date {
  name = @time_zone else return time.date(now)
  tzdata.load(name)?.to_local(now).date else panic("only a known zone is saved")
}

// The owner of each private row is the tenant whose statement it's on.
pub type State {
  pub settings: Settings = Settings {},
  pub names: store.Table<Text, UserName> = store.Table(),  // by user id
  pub tenancies: store.Table<Text, Private<Tenancy>, store.InMemory, TenancyIndexes> =
    store.Table(),
  pub payments: store.Table<(Text, Int), Private<Payment>> = store.Table(),  // by tenancy, number
}

pub State is store.Tables

pub data TenancyIndexes { tenant: store.Index<Text> }

pub TenancyIndexes is store.Indexes<Text, Private<Tenancy>> {
  fn add_keys(edit self, _id: Text, row: Private<Tenancy>) { @tenant.add(row.owner) }
}

pub fn State.has_tenancy(self, user_id: Str) -> Bool {
  @tenancies.count_by(it => it.tenant, user_id) > 0
}

pub const database = saved_state.Database<State>.new()

// Users sign in with an email address that they've shown is theirs. Their session is in a cookie.
pub const store_options: saved_state.Options = saved_state.Options {
  members: members.Options {
    token_transport: :cookie,
    names: :confirmed_emails,
    top_role: Role.landlord.rank(),  // This lets one landlord remove another who has left.
  },
}

pub State is saved_state.Stored {
  keeps_members = true
  keeps_jobs = true
  staff_role = Role.landlord.rank()

  // This runs after every change. If a rule is broken, nothing is saved.
  fn rules(before: State, after: State, edit tx: saved_state.Tx) {
    State { settings, names, tenancies: _, payments: _ } = after
    is_landlord = tx.role >= Role.landlord.rank()

    only_own_name = names.all_changes(before.names, (member_id, _, _) => member_id == tx.user_id)
    kept_own_name =
      tx.keeps_rule("only a landlord sets someone else's name", only_own_name or is_landlord)
    proved require kept_own_name

    landlord_sets = is_landlord or settings == before.settings
    kept_landlord_sets = tx.keeps_rule("only a landlord changes the settings", landlord_sets)
    proved require kept_landlord_sets

    check_tenancies(before, after, edit tx)
    check_charges(before, after, edit tx)
    check_payments(before, after, edit tx)
    check_moves(before, after, edit tx)
  }

  fn invariants(before: State, after: State, edit checks: saved_state.Checks) {
    State { tenancies, payments, .. } = after

    is_filed_right = payments.all_changes(before.payments, (key, _, now) => {
      now is none or tenancies.get(key.0)?.owner == now?.owner
    })

    kept_is_filed_right =
      checks.keeps_rule("a payment belongs to its tenancy's tenant", is_filed_right)
    proved require kept_is_filed_right

    none_orphaned = tenancies.all_changes(before.tenancies, (id, _, now) => {
      now is not none or payments.count_under(id) == 0
    })

    kept_none_orphaned =
      checks.keeps_rule("a tenancy that has payments isn't deleted", none_orphaned)
    proved require kept_none_orphaned
  }
}
