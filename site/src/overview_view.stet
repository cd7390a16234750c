// What a landlord sees first: what's owed, what's waiting, and every tenancy.
import icons { Icon }
import locale
import ../../src/overview { Overview }
import ./tenancy_table { TenancyTable }
import ./waiting_list { WaitingList }
import ./wording { cash }

pub view OverviewView(overview: Overview) {
  <title>"Overview"</title>
  <header>
    <hgroup><h1>"Overview"</h1><p>{locale.date(overview.today, :full)}</p></hgroup>
    <a class="button" class.primary={overview.tenancies.is_empty()} href="/new-tenancy">
      <Icon name={icons.plus}/>"Add a tenancy"
    </a>
  </header>
  if not overview.has_time_zone {
    <p class="alert warning">
      <span>
        <a href="/settings">"Choose your time zone"</a>
        ", so that days of grace end at your midnight."
      </span>
    </p>
  }
  if overview.tenancies.is_empty() {
    <div class="empty">
      <Icon name={icons.house}/>
      <h2>"No tenancies yet"</h2>
      <p>"Add one with its rent, days of grace and late fee. We'll invite the tenant by email."</p>
    </div>
  } else {
    <Totals overview={overview}/>
    <WaitingList
      reports={overview.waiting}
      is_landlord={true}
      today={overview.today}
      currency={overview.currency}
    />
    <TenancyTable tenancies={overview.tenancies} currency={overview.currency}/>
  }
}

view Totals(overview: Overview) {
  live all = overview.tenancies
  live currency = overview.currency
  live expected = @all.sum(it => it.rent_this_month)

  <dl class="stats">
    <div>
      <dt>"{locale.date(overview.today, :month)} rent received"</dt>
      <dd>{cash(@expected - @all.sum(it => it.unpaid_this_month), @currency)}</dd>
      <dd>"of {cash(@expected, @currency)}"</dd>
    </div>
    <div>
      <dt>"Overdue rent"</dt>
      <dd>{cash(@all.sum(it => it.balance.overdue_rent), @currency)}</dd>
      behind = @all.count(it => it.balance.overdue_rent > 0)
      <dd class.danger={behind > 0}>{behind.with_noun("tenancy", "tenancies")}</dd>
    </div>
    <div>
      <dt>"Unpaid late fees"</dt>
      <dd>{cash(@all.sum(it => it.balance.fees), @currency)}</dd>
      <dd>{@all.count(it => it.balance.fees > 0).with_noun("tenancy", "tenancies")}</dd>
    </div>
    if @all.any(it => it.balance.charges > 0) {
      <div>
        <dt>"Unpaid charges"</dt>
        <dd>{cash(@all.sum(it => it.balance.charges), @currency)}</dd>
        <dd>{@all.count(it => it.balance.charges > 0).with_noun("tenancy", "tenancies")}</dd>
      </div>
    }
    <div>
      <dt>"To confirm"</dt>
      <dd>{cash(overview.waiting.sum(it => it.payment.latest.transfer.amount), @currency)}</dd>
      <dd>{overview.waiting.size.with_noun("report", "reports")}</dd>
    </div>
  </dl>
}
