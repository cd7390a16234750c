// The credits that a landlord has given, by the month whose rent they lower.
import locale
import ../../share/money { Currency }
import ../../src/tenancy { CreditedMonth }
import ./wording { cash, month_title }

pub view CreditList(months: [CreditedMonth], currency: Currency) {
  <h2>"Credits"</h2>
  <ol class="months">
    for credited in months.reversed() {
      <li class="month" data-credited="{credited.month}">
        <div class="heading">
          <h3>{month_title(credited.month)}</h3>
          if not credited.is_billed { <span class="badge">"Not billed"</span> }
        </div>
        <div class="account"><CreditedRent credited={credited} currency={currency}/></div>
      </li>
    }
  </ol>
}

// A month's agreed rent, its credits, and the rent that remains.
pub view CreditedRent(credited: CreditedMonth, currency: Currency) {
  if credited.is_billed {
    <p class="entry">
      <span>"Agreed rent"</span><span>{cash(credited.agreed_rent, currency)}</span>
    </p>
  }
  for i, line in credited.credits key i {
    <div class="entry">
      <div>
        <span class="credit">
          "Credit given {locale.date(line.credit.given_on)}: “{line.credit.reason}”"
        </span>
        <span class="details">
          if not credited.is_billed {
            <small>"It counts only while its month is billed"</small>
          } else if line.counted < line.credit.amount {
            <small>"Only {cash(line.counted, currency)} counts, since the rent was lowered"</small>
          }
        </span>
      </div>
      <span>{cash(-line.credit.amount, currency)}</span>
    </div>
  }
  if credited.is_billed {
    <p class="entry rent">
      <span>"Rent after credits"</span><span>{cash(credited.rent, currency)}</span>
    </p>
  }
}
