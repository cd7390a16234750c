import time { Date }
import ../../share/money { Currency }

// Where a payment is being entered. `number` is none for a new one.
pub data Place { tenancy_id: Text, number: Int?, today: Date, currency: Currency }
