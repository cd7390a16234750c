// Every payment of a tenancy, including those that don't count.
import fields
import locale
import time { Date }
import extra/data_table
import ../../share/money { Money }
import ../../src/payment { Status }
import ../../src/statements { PaymentLine, Statement }
import ./payment_history { PaymentHistory }
import ./wording { cash, short_month, status_label, status_tone, whereabouts }

data PaymentRow { number: Int, arrived_on: Date, amount: Money, status: Status, covered: Text }
PaymentRow is fields.Fields

fn row_for(payment: PaymentLine, statement: Statement) -> PaymentRow {
  (number, transfer) = (payment.version.number, payment.latest.transfer)
  var covered = List<Text>()
  for line in statement.months {
    if line.rent_parts.any(part => part.number == number) {
      covered.push("{short_month(line.month)} rent")
    }

    if line.fee_parts.any(part => part.number == number) {
      covered.push("{short_month(line.month)} fee")
    }
  }

  for line in statement.charges {
    if line.parts.any(part => part.number == number) { covered.push("Charge #{line.number}") }
  }

  if payment.latest.status is :moved and payment.latest.move is some(end) {
    covered.push(whereabouts(end))
  }

  PaymentRow {
    number,
    arrived_on: transfer.arrived_on,
    amount: transfer.amount,
    status: payment.latest.status,
    covered: covered.join(", "),
  }
}

pub view PaymentTable(statement: Statement) {
  var opened: Int? = none
  live columns = [
    data_table.column("arrived_on", "Arrived"),
    data_table.column("status", "Status", cell_class: "card-top"),
    data_table.column("covered", "Went to", sortable: false, cell_class: "wrap"),
    data_table.column("number", "Payment"),
    data_table.column("amount", "Amount"),
  ]
  live rows = statement.payments.map(payment => row_for(payment, statement))
  live table = data_table.table(@rows, row => "{row.number}", @columns, default_sort: "-arrived_on")

  <data_table.Table table={@table} label="Payments" empty="There are no payments yet.">
    view cell(row, field) {
      match field {
        "arrived_on" => <button
          class="link row-link"
          aria-label="Open payment #{row.number}"
          on.click={@opened = row.number}
        >
          {locale.date(row.arrived_on)}
        </button>
        "status" => <span class="badge {status_tone(row.status)}">{status_label(row.status)}</span>
        "number" => "#{row.number}"
        "amount" => "{cash(row.amount, statement.currency)}"
        else => "{@table.cell_text(row, field)}"
      }
    }
  </data_table.Table>
  if @rows.size > 10 { <data_table.Footer table={@table}/> }
  if statement.payments.first_where(it => it.version.number == @opened) is some(payment) {
    <PaymentHistory payment={payment} statement={statement} on.close={@opened = none}/>
  }
}
