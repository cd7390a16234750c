// A tenancy's terms, and how its fees are worked out.
import fields
import locale
import time { Date }
import extra/data_table
import ../../share/money { Money }
import ../../src/statements { Statement }
import ../../src/tenancy { TermsChange }
import ./wording { cash, month_title }

data TermsRow { start: Date, rent: Money, grace_days: Int, late_fee: Money }
TermsRow is fields.Fields

fn row_for(period: TermsChange) -> TermsRow {
  terms = period.terms
  TermsRow {
    start: period.month.first_day(),
    rent: terms.rent,
    grace_days: terms.grace_days,
    late_fee: terms.late_fee,
  }
}

pub view TermsPanel(statement: Statement) {
  live agreement = statement.agreement
  live columns = [
    data_table.column("start", "From"),
    data_table.column("rent", "Monthly rent"),
    data_table.column("grace_days", "Days of grace"),
    data_table.column("late_fee", "Late fee"),
  ]
  live rows = @agreement.periods.map(row_for)

  // One page holds them all. A table with no pages would draw, and print, just the rows in view.
  var sort = ""
  live query = data_table.Query { sort: @sort, page_size: @rows.size }
  live table =
    data_table.table(@rows, row => "{row.start}", @columns, @query, on.query: @sort = value.sort)

  <data_table.Table table={@table} label="Terms">
    view cell(row, field) {
      match field {
        "start" => "{month_title(row.start.year_month())}"
        "rent" => "{cash(row.rent, statement.currency)}"
        "late_fee" => "{cash(row.late_fee, statement.currency)}"
        else => "{@table.cell_text(row, field)}"
      }
    }
  </data_table.Table>
  <p class="muted">
    "The first rent is due on {locale.date(@agreement.first_due, :long)}, and later rent on the same day of each month."
    if @agreement.last_month is some(last) { " The last month is {month_title(last)}." }
  </p>
  <div class="columns">
    <HowFeesWork/>
    if not statement.how_to_pay.is_blank() {
      <div class="card stack">
        <h2>"How to pay"</h2><p class="as-typed">{statement.how_to_pay}</p>
      </div>
    }
  </div>
}

view HowFeesWork() {
  <div class="card stack wide">
    <h2>"How late fees work"</h2>
    <ul class="points">
      <li>"A payment counts from the day the money arrived, however much later it's confirmed."</li>
      <li>"Money goes to the oldest unpaid rent first."</li>
      <li>
        "A month draws one fee if any of its rent is missing when its last day of grace ends."
      </li>
      <li>"An unpaid fee or charge never makes another month late."</li>
      <li>
        "To pay a fee or a charge, say how much of your payment is for fees and charges. Rent that's due still comes first."
      </li>
      <li>
        "That amount goes to a later month ahead of fees and charges only if the rest of the payment pays part of that month, and that amount is enough to finish it. So a payment that's all for fees and charges never puts a later month first."
      </li>
      <li>"Fees and charges are paid oldest first. A charge never draws a fee."</li>
      <li>"A credit counts as if its month's rent had always been that much lower."</li>
    </ul>
  </div>
}
