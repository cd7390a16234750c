import server/scenarios { checkpoint, wait }
import ./account { signed_in }
import ./decisions
import ./main { play }
import ./reports { seen, sent }
import ./tenancies { moved_in }

test "the tenant, and nobody else, is mailed each decision" with scenarios {
  play(() => {
    ((ann, id), _, landlord) = (moved_in("ann"), moved_in("bo"), signed_in("admin"))
    since = checkpoint()
    ann.send(Server.reports.report(id, sent(1_000, "01-02")))
    for call in [
      Server.decisions.confirm(seen(id, 1), sent(1_000, "01-02")),
      Server.decisions.confirm(seen(id, 1, revision: 1), sent(900, "01-02"), note: "Less"),
      Server.decisions.reject(seen(id, 1, revision: 2), "It bounced"),
      Server.decisions.record(id, sent(20, "02-02")),
    ] {
      landlord.send(call)
      wait(10s)
    }

    mails = since.outgoing_calls("MAIL ann@example.com")
    expect mails.map(it => Text(it.body.lines()[0])) == [
      "Payment #1 was confirmed by your landlord.",
      "Payment #1 was corrected by your landlord.",
      "Payment #1 was marked as not received by your landlord.",
      "Payment #2 was recorded by your landlord.",
    ]
    expect since.outgoing_calls("MAIL bo@example.com").is_empty()
  })
}
