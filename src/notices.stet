// The mail that tells a tenant what their landlord has decided. It leaves the amounts to the
// statement, which takes a sign-in.
import error
import json { Json }
import smtp
import server/backend { Tx }
import server/jobs
import server/mail
import ./account_mail
import ./mail_settings { Mailer }
import ./payment { Payment }
import ./rent_book { RentBook }
import ./state { database }

type Outcome = recorded | confirmed | corrected | rejected
Outcome is Json

data Notice { tenant_id: Text, tenancy_id: Text, number: Int, outcome: Outcome }
Notice is Json { is_saved = true }

data Notices {}

Notices is jobs.Queue {
  name = "notices"
  Value = Notice
}

// Call this in the change that saves the decision, so that neither is kept without the other.
pub fn queue(edit tx: Tx, book: RentBook, number: Int, payment: Payment) {
  notice = Notice {
    tenant_id: book.tenant_id,
    tenancy_id: book.id,
    number,
    outcome: outcome_of(payment),
  }

  Notices {}.add(edit tx, book.tenant_id, notice)
}

fn outcome_of(payment: Payment) -> Outcome {
  previous = payment.earlier.last() else return :recorded
  if payment.latest.status is :rejected { return :rejected }
  if payment.latest.transfer == previous.transfer { :confirmed } else { :corrected }
}

// Sends the notices until the server stops.
pub fn send_all() {
  (mailer, site_url) = account_mail.read_settings() catch _ { return }  // `send_links` logs why.
  Notices {}.run_calls(database, :one_peer, job => send(mailer, site_url, job))
}

fn send(mailer: Mailer, site_url: Href, job: jobs.Job<Notice>) {
  Notice { tenant_id, tenancy_id, number, outcome } = job.value
  tenant = database.members().get(tenant_id) else return
  if tenant.invited or tenant.disabled { return }  // They couldn't open the link.

  address =
    smtp.Address.parse_international(tenant.name) else fail jobs.give_up(error.other("bad address"))
  what = if outcome is :rejected { "marked as not received" } else { outcome.name }
  link: Href = "{site_url}/tenancies/{tenancy_id}"
  message = smtp.Mail {
    sender: smtp.Mailbox { name: "Rent Book", address: mailer.sender },
    to: [smtp.Mailbox { name: "", address }],
    subject: "Your rent payment was {what}",
    text: "Payment #{number} was {what} by your landlord.\n\nYour statement is at {link}\n",
  }

  jobs.require_sent(mail.try_send_smtp(mailer.relay, job.idempotency_key, message))
}
