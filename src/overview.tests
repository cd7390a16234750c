import test_tabs { BrowserTab, css }
import server/scenarios { wait }
import ./decisions
import ./helpers { day, fallen_behind, figures, invited, moved_in, new_tenancy, sent, signed_in }
import ./main { play }
import ./reports
import ./tenancies { NewTenancy }

// Ann owes March and fees, Bo has paid April too, and Cy has only reported January.
fn three_tenancies() -> BrowserTab {
  (_, (_, bo_id), (cy, cy_id)) = (fallen_behind(), moved_in("bo"), moved_in("cy"))
  landlord = signed_in("admin")
  landlord.send(Server.decisions.record(bo_id, sent(4_000, "01-01")))
  cy.send(Server.reports.report(cy_id, sent(1_200, "01-05")))
  landlord.open_tab("/")
}

test "the overview adds up every tenancy, and lists the worst first" with scenarios, test_tabs {
  play(() => {
    tab = three_tenancies()
    expect figures(tab).join(" | ")
      == "$1,000.00 | of $3,000.00 | $2,000.00 | 1 tenancy | $175.00 | 2 tenancies | $1,200.00 | 1 report"
    expect tab.texts(css("tbody td")).chunks(6).list().map(cells => cells.join(" | ")) == [
      "cy's flat | cy |  | Overdue | $1,000.00 | $3,100.00",
      "ann's flat | ann |  | Owes fees | $1,000.00 | $1,075.00",
      "bo's flat | bo |  | Paid up | $1,000.00 | $0.00",
    ]
    expect Standing.all.map(it => tab.count(css(".marks [data-standing={it.name}]")))
      == [0, 2, 2, 2, 3]

    tab.type("Search", "ann")
    expect tab.texts(css("tbody a")) == ["ann's flat"]
  })
}

test "a landlord confirms a report from the overview" with scenarios, test_tabs {
  play(() => {
    tab = three_tenancies()
    tab.click("Confirm")
    expect figures(tab)[2..]
      == ["$800.00", "1 tenancy", "$125.00", "2 tenancies", "$0.00", "0 reports"]
  })
}

test "someone with no tenancy is told so, and gets no overview" with scenarios, test_tabs {
  play(() => {
    (_, bo) = (moved_in("ann"), invited("bo").0)
    expect bo.open_tab("/").is_visible("You have no tenancy yet")
    expect bo.send(Server.overview.overview()) is none
  })
}

test "a long tenancy has marks for its last twelve months" with scenarios, test_tabs {
  play(() => {
    landlord = signed_in("admin")
    long = NewTenancy { ..new_tenancy("ann"), first_due: day("2025-11-01") }
    _ = landlord.send(Server.tenancies.add(long))
    tab = landlord.open_tab("/")
    expect tab.attribute(css(".marks > :first-child"), "aria-label") == "April 2026: Overdue"
    expect tab.attribute(css(".marks > :last-child"), "aria-label") == "March 2027: Due"
  })
}

test "the report that has waited longest comes first" with scenarios, test_tabs {
  play(() => {
    (ann, bo, cy) = (moved_in("ann"), moved_in("bo"), moved_in("cy"))
    for (tenant, id) in [bo, ann, cy] {
      tenant.send(Server.reports.report(id, sent(1_000, "01-05")))
      wait(24h)
    }

    expect signed_in("admin").open_tab("/").texts(css(".report a"))
      == ["bo, bo's flat", "ann, ann's flat", "cy, cy's flat"]
  })
}
