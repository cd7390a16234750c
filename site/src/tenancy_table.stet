// Every tenancy, with a mark for how each recent month went.
import fields
import extra/data_table
import ../../share/money { Currency, Money }
import ../../src/overview { RecentMonth, TenancySummary }
import ../../src/reckoning { Standing }
import ./wording { cash, month_title, standing_label, standing_tone }

// These are in the order of how much they need the landlord's attention.
table Position | label: Str     | tone: Literal {
  overdue      | "Overdue"      | "danger"
  owes_fees    | "Owes fees"    | "warning"
  owes_charges | "Owes charges" | "warning"
  due          | "Rent due"     | "primary"
  paid_up      | "Paid up"      | "success"
  ended        | "Ended"        | ""
}

Position is fields.Fields

data TenancyRow { id: Text, home: Text, tenant: Text, position: Position, rent: Money, owed: Money }
TenancyRow is fields.Fields

fn position_of(summary: TenancySummary) -> Position {
  if summary.balance.overdue_rent > 0 { return :overdue }
  if summary.balance.fees > 0 { return :owes_fees }
  if summary.balance.charges > 0 { return :owes_charges }
  if summary.balance.rent > 0 { return :due }
  if summary.has_ended { :ended } else { :paid_up }
}

fn row_for(summary: TenancySummary) -> TenancyRow {
  TenancySummary { id, home, tenant, balance, rent_this_month, .. } = summary
  TenancyRow {
    id,
    home,
    tenant,
    position: position_of(summary),
    rent: rent_this_month,
    owed: balance.owed,
  }
}

pub view TenancyTable(tenancies: [TenancySummary], currency: Currency) {
  live columns = [
    data_table.column("home", "Home"),
    data_table.column("tenant", "Tenant"),
    data_table.column("recent", "Last 12 months", has_data: false),
    data_table.column("position", "Status", cell_class: "card-top"),
    data_table.column("rent", "This month's rent"),
    data_table.column("owed", "Owed"),
  ]
  live table =
    data_table.table(tenancies.map(row_for), row => row.id, @columns, default_sort: "position")
  live recent = Map.of(tenancies, it => (it.id, it.recent))

  <div class="stack">
    <div class="row">
      <h2>"Tenancies"</h2><div class="end"><data_table.Search table={@table}/></div>
    </div>
    <data_table.Table table={@table} label="Tenancies">
      view cell(row, field) {
        match field {
          "home" => <a class="row-link" href="/tenancies/{row.id}">{row.home}</a>
          "recent" => if @recent.get(row.id) is some(months) { <Marks months={months}/> }
          "position" => <span class="badge {row.position.tone}">{row.position.label}</span>
          "rent" => "{cash(row.rent, currency)}"
          "owed" => <strong>{cash(row.owed, currency)}</strong>
          else => "{@table.cell_text(row, field)}"
        }
      }
    </data_table.Table>
    <div class="row muted legend">
      for standing in [Standing.on_time, :paid_late, :overdue, :in_grace] key standing {
        <small>
          <span class="mark" data-standing={standing.name}></span>{standing_label(standing)}
        </small>
      }
    </div>
    if tenancies.size > 10 { <data_table.Footer table={@table}/> }
  </div>
}

view Marks(months: [RecentMonth]) {
  <span class="marks">
    for recent in months {
      <span
        class="mark"
        data-standing={recent.standing.name}
        role="img"
        aria-label="{month_title(recent.month)}: {standing_label(recent.standing)}"
      ></span>
    }
  </span>
}
