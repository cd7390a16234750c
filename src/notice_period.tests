import test_tabs { css }
import server/scenarios { wait }
import ../share/money { Amount }
import ./helpers {
  agreed, book_with, day, flat, having_paid, mails_from, managing, month_of, sent, set_rent,
  signed_in, usual_terms,
}
import ./main { play }
import ./tenancy { Terms, TermsChange }

test "a rise in one month can't take what has paid the next, if that's due within 30 days too" {
  changes = [
    TermsChange { month: month_of(2), terms: Terms { ..usual_terms, rent: 1_001 } },
    TermsChange { month: month_of(3), terms: usual_terms },
  ]

  (book, raised) = (book_with([sent(3_000, "01-01")]), Tenancy { ..flat(), changes })
  expect first_left_short(book, raised, day("2027-01-29")) is none
  expect first_left_short(book, raised, day("2027-01-30"))?.month == month_of(3)
}

test "a report that's waiting doesn't protect a month from a rise" {
  book = book_with([], others: [(:reported, sent(1_000, "01-01"))])
  raised = Tenancy { ..flat(), first_terms: Terms { ..usual_terms, rent: 1_001 } }
  expect first_left_short(book, raised, day("2027-01-01")) is none
}

test "a rise can't leave a paid month short with 30 days to go" with scenarios {
  play(() => {
    id = having_paid([sent(4_000, "01-01")])
    wait(24h)
    refusal = "The rent that's due on 2027-04-01 is paid in full, and these terms would leave some of it unpaid. That takes more than 30 days' notice."
    expect mails_from(() => {
      expect set_rent(id, 4, 1_000.01) fails e and e.message == refusal
    }) == 0

    expect agreed(signed_in("admin"), id).value.periods.size == 1
  })
}

test "other new terms are accepted, and the tenant is mailed" with scenarios {
  (paid, days_later, month, rent): (Amount, Int, time.Month, Amount) = each(
    (4_000, 0, 4, 1_000.01),
    (4_000, 1, 5, 1_000.01),
    (4_000, 1, 4, 900),
    (3_999, 1, 4, 1_000.01),
    (4_000.01, 1, 4, 1_000.01),
  )

  play(() => {
    id = having_paid([sent(paid, "01-01")])
    wait(days_later * 24h)
    expect mails_from(() => set_rent(id, month, rent)) == 1
  })
}

test "the form says why a rise is refused" with scenarios, test_tabs {
  play(() => {
    id = having_paid([sent(4_000, "01-01")])
    wait(24h)
    tab = managing(id, "Change the terms")
    tab.type("Monthly rent", "1000.01")
    tab.click("Save")
    expect tab.texts(css(".field-error"))[0]
      .starts_with("The rent that's due on 2027-04-01 is paid")
    tab.type("From", "May 2027")
    tab.click("Save")
    expect tab.is_visible("Terms changed")
  })
}
