// The reports that a landlord hasn't dealt with yet.
import avatar { Avatar }
import time { Date }
import ../../share/money { Currency }
import ../../src/statements { WaitingReport }
import ./fee_preview { FeeChanges }
import ./payment_buttons { LandlordButtons, WithdrawButton }
import ./place { Place }
import ./wording { amount_and_day, cash, short_date }

pub view WaitingList(reports: [WaitingReport], is_landlord: Bool, today: Date, currency: Currency) {
  if not reports.is_empty() {
    <div class="waiting">
      <h2>
        if is_landlord { "Waiting for you to confirm" } else { "Waiting for your landlord" }
      </h2>
      <ul class="list">
        for report in reports
            key "{report.payment.version.tenancy_id} {report.payment.version.number}" {
          version = report.payment.version
          <li>
            if is_landlord { <Avatar name={report.tenant} class="wide-only"/> }
            <ReportText report={report} is_landlord={is_landlord} currency={currency}/>
            <div class="row buttons">
              if is_landlord {
                <LandlordButtons
                  payment={report.payment}
                  place={Place {
                    tenancy_id: version.tenancy_id,
                    number: version.number,
                    today,
                    currency,
                  }}
                />
              } else {
                <WithdrawButton payment={report.payment}/>
              }
            </div>
          </li>
        }
      </ul>
    </div>
  }
}

view ReportText(report: WaitingReport, is_landlord: Bool, currency: Currency) {
  live latest = report.payment.latest
  live version = report.payment.version

  <div class="report">
    <strong>{amount_and_day(@latest.transfer, currency)}</strong>
    <small>
      if is_landlord {
        <a href="/tenancies/{@version.tenancy_id}">"{report.tenant}, {report.home}"</a>" · "
      }
      "Payment #{@version.number}, reported {short_date(@latest.day)}"
      if @latest.transfer.for_fees is some(for_fees) {
        " · includes {cash(for_fees, currency)} for fees and charges"
      }
      if not @latest.note.is_blank() { " · “{@latest.note}”" }
    </small>
    if not report.fee_changes.is_empty() {
      <FeeChanges changes={report.fee_changes} currency={currency}/>
    }
  </div>
}
