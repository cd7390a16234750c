// The figures at the top of a statement.
import locale
import ../../src/statements { Statement }
import ./wording { cash, short_date }

pub view Summary(statement: Statement) {
  live balance = statement.balance
  live currency = statement.currency
  live next = statement.months.first_where(it => it.standing is :upcoming)
  live fee_count = statement.months.count(it => it.fee > 0)

  // If the grace has been cut, a later month's can end before an older one's.
  live deadline =
    statement.months.filter(it => it.rent_unpaid > 0).map(it => it.bill.deadline).min()

  <dl class="stats">
    <div>
      <dt>"Owed today"</dt>
      <dd>{cash(@balance.owed, @currency)}</dd>
      if @balance.overdue_rent > 0 {
        <dd class="danger">"{cash(@balance.overdue_rent, @currency)} of rent is overdue"</dd>
      } else if @balance.rent > 0 and @deadline is some(deadline) {
        <dd>"On time until {short_date(deadline)}"</dd>
      } else {
        <dd class="success">"Rent is up to date"</dd>
      }
    </div>
    <div>
      <dt>"Unpaid rent"</dt>
      <dd>{cash(@balance.rent, @currency)}</dd>
      if @balance.ahead > 0 { <dd>"{cash(@balance.ahead, @currency)} is paid ahead"</dd> }
    </div>
    <div>
      <dt>"Unpaid late fees"</dt>
      <dd>{cash(@balance.fees, @currency)}</dd>
      <dd>
        if @fee_count == 0 {
          "None charged"
        } else {
          "{@fee_count.with_noun("fee", "fees")} charged in all"
        }
      </dd>
    </div>
    if not statement.charges.is_empty() {
      <div>
        <dt>"Unpaid charges"</dt>
        <dd>{cash(@balance.charges, @currency)}</dd>
        <dd>
          "{statement.charges.count(it => it.unpaid > 0).with_noun("charge", "charges")} to pay"
        </dd>
      </div>
    }
    if @next is some(month) {
      <div>
        <dt>"Next rent"</dt>
        <dd>{cash(month.rent_unpaid, @currency)}</dd>
        <dd>"Due {locale.date(month.bill.due)}"</dd>
      </div>
    }
  </dl>
}
