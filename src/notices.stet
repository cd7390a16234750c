// The mail that tells a tenant what their landlord has decided or changed. It leaves the amounts to
// the statement, which takes a sign-in.
import error
import json { Json }
import smtp
import server/backend { Tx }
import server/jobs
import server/mail
import ./account_mail
import ./mail_settings { Mailer }
import ./payment { Payment }
import ./rent_book { RentBook }
import ./state { database }
import ./tenancy { Tenancy }

type Outcome = recorded | confirmed | corrected | rejected | moved_away | moved_here
Outcome is Json

table words_for(outcome: Outcome) -> Str {
  :recorded   => "recorded"
  :confirmed  => "confirmed"
  :corrected  => "corrected"
  :rejected   => "marked as not received"
  :moved_away => "moved to another statement"
  :moved_here => "moved from another statement"
}

data Notice { tenant_id: Text, tenancy_id: Text, number: Int, outcome: Outcome }
Notice is Json { is_saved = true }

data Notices {}

Notices is jobs.Queue {
  name = "notices"
  Value = Notice
}

// Call this in the change that saves the decision, so that neither is kept without the other.
pub fn queue(edit tx: Tx, book: RentBook, number: Int, payment: Payment) {
  notice = Notice {
    tenant_id: book.tenant_id,
    tenancy_id: book.id,
    number,
    outcome: outcome_of(payment),
  }

  Notices {}.add(edit tx, book.tenant_id, notice)
}

fn outcome_of(payment: Payment) -> Outcome {
  previous = payment.earlier.last() else {
    return if payment.moved_from.is_empty() { :recorded } else { :moved_here }
  }

  if payment.latest.status is :moved { return :moved_away }
  if payment.latest.status is :rejected { return :rejected }
  if payment.latest.transfer == previous.transfer { :confirmed } else { :corrected }
}

type Changed = terms | last_month | credit | charge | cancellation
Changed is Json

table subject_of(changed: Changed) -> Str {
  :terms        => "A change to your tenancy's terms"
  :last_month   => "A change to your tenancy's last month"
  :credit       => "A credit on your statement"
  :charge       => "A charge on your statement"
  :cancellation => "A charge was cancelled"
}

table news_of(changed: Changed) -> Str {
  :terms        => "Your landlord has changed your tenancy's terms."
  :last_month   => "Your landlord has changed your tenancy's last month."
  :credit       => "Your landlord has given you a credit against your rent."
  :charge       => "Your landlord has added a charge to your statement."
  :cancellation => "Your landlord has cancelled a charge on your statement."
}

data ChangeNotice { tenant_id: Text, tenancy_id: Text, changed: Changed }
ChangeNotice is Json { is_saved = true }

data ChangeNotices {}

ChangeNotices is jobs.Queue {
  name = "change_notices"
  Value = ChangeNotice
}

// Call this in the change that saves the book's tenancy as `now`.
pub fn queue_changes(edit tx: Tx, book: RentBook, now: Tenancy) {
  was = book.tenancy
  if now.first_terms != was.first_terms or now.changes != was.changes {
    queue_change(edit tx, book, :terms)
  }

  if now.last_month != was.last_month { queue_change(edit tx, book, :last_month) }
  if now.credits.size > was.credits.size { queue_change(edit tx, book, :credit) }
  if now.charges.size > was.charges.size { queue_change(edit tx, book, :charge) }
  if cancellations(now) > cancellations(was) { queue_change(edit tx, book, :cancellation) }
}

fn cancellations(tenancy: Tenancy) -> Int {
  tenancy.charges.count(it => it.cancellation is not none)
}

fn queue_change(edit tx: Tx, book: RentBook, changed: Changed) {
  notice = ChangeNotice { tenant_id: book.tenant_id, tenancy_id: book.id, changed }
  ChangeNotices {}.add(edit tx, book.tenant_id, notice)
}

// Sends the notices of decisions until the server stops.
pub fn send_decisions() {
  (mailer, site_url) = account_mail.read_settings() catch _ { return }  // `send_links` logs why.
  Notices {}.run_calls(database, :one_peer, job => {
    Notice { tenant_id, tenancy_id, number, outcome } = job.value
    what = words_for(outcome)
    send(mailer, site_url, job.idempotency_key, Letter {
      tenant_id,
      tenancy_id,
      subject: "Your rent payment was {what}",
      news: "Payment #{number} was {what} by your landlord.",
    })
  })
}

// Sends the notices of changes to a tenancy until the server stops.
pub fn send_changes() {
  (mailer, site_url) = account_mail.read_settings() catch _ { return }
  ChangeNotices {}.run_calls(database, :one_peer, job => {
    ChangeNotice { tenant_id, tenancy_id, changed } = job.value
    send(mailer, site_url, job.idempotency_key, Letter {
      tenant_id,
      tenancy_id,
      subject: subject_of(changed),
      news: news_of(changed),
    })
  })
}

data Letter { tenant_id: Text, tenancy_id: Text, subject: Text, news: Text }

fn send(mailer: Mailer, site_url: Href, key: Str, letter: Letter) {
  tenant = database.members().get(letter.tenant_id) else return
  if tenant.invited or tenant.disabled { return }  // They couldn't open the link.

  address =
    smtp.Address.parse_international(tenant.name) else fail jobs.give_up(error.other("bad address"))
  link: Href = "{site_url}/tenancies/{letter.tenancy_id}"
  message = smtp.Mail {
    sender: smtp.Mailbox { name: "Rent Book", address: mailer.sender },
    to: [smtp.Mailbox { name: "", address }],
    subject: letter.subject,
    text: "{letter.news}\n\nYour statement is at {link}\n",
  }

  jobs.require_sent(mail.try_send_smtp(mailer.relay, key, message))
}
