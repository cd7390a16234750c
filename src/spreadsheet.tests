import test_tabs
import server/scenarios
import ./helpers {
  charge, credit, fallen_behind, having_paid, moved_in, sent, sheet_rows, usual_terms,
}
import ./main { play }
import ./reports
import ./tenancy { Terms }

test "a tenant downloads their statement, and no other tenant can" with scenarios, test_tabs {
  play(() => {
    (ann, id) = fallen_behind()
    ann.send(Server.reports.report(id, sent(70, "01-20")))
    tab = ann.open_tab("/")
    tab.click("Download")

    // The CSV writer is free to put quotes around any cell.
    expect tab.downloads()[0].text().replace(`"`, "").lines()[1..] == [
      "2027-01-01,Rent for 2027-01,1000.00,1000.00",
      "2027-01-03,Payment #1,-600.00,400.00",
      "2027-01-07,Late fee for 2027-01 (400.00 short),50.00,450.00",
      "2027-02-01,Rent for 2027-02,1000.00,1450.00",
      "2027-02-01,Payment #2,-1000.00,450.00",
      "2027-02-07,Late fee for 2027-02 (400.00 short),50.00,500.00",
      "2027-02-10,Payment #3,-425.00,75.00",
      "2027-03-01,Rent for 2027-03,1000.00,1075.00",
    ]
    expect moved_in("bo").0.send(Server.spreadsheet.as_csv(id)) fails e and e.kind is :not_found
  })
}

test "one day's rows are the fee, the rent, its credits, the charges and then the payments"
    with scenarios {
  play(() => {
    id = having_paid(
      [sent(300, "03-10", for_fees: 50), sent(200, "03-10")],
      today: "03-10",
      first_due: "02-10",
      terms: Terms { ..usual_terms, grace_days: 27 },
    )
    charge(id, 80)
    credit(id, 3, 100)
    expect sheet_rows(id)[1..] == [
      "2027-03-10,Late fee for 2027-02 (1000.00 short),50.00,1050.00",
      "2027-03-10,Rent for 2027-03,1000.00,2050.00",
      "2027-03-10,Credit for 2027-03 (Repair),-100.00,1950.00",
      "2027-03-10,Charge #1 (Water),80.00,2030.00",
      "2027-03-10,Payment #1,-300.00,1730.00",
      "2027-03-10,Payment #2,-200.00,1530.00",
    ]
  })
}
