import test_tabs { BrowserTab, css, in_row }
import server/scenarios
import ./account { joined, signed_in }
import ./decisions
import ./main { play }
import ./reports { sent }
import ./statements { fallen_behind, figures }
import ./tenancies { moved_in }

// Ann owes March and fees, Bo has paid April too, and Cy has only reported January.
fn three_tenancies() -> BrowserTab {
  (_, (_, bo_id), (cy, cy_id)) = (fallen_behind("ann"), moved_in("bo"), moved_in("cy"))
  landlord = signed_in("admin")
  landlord.send(Server.decisions.record(bo_id, sent(4_000, "01-01")))
  cy.send(Server.reports.report(cy_id, sent(1_200, "01-05")))
  landlord.open_tab("/")
}

test "the overview adds up every tenancy, and lists the worst first" with scenarios, test_tabs {
  play(() => {
    tab = three_tenancies()
    expect figures(tab).join(" | ")
      == "$1,000.00 | of $3,000.00 | $2,000.00 | 1 tenancy | $175.00 | 2 tenancies | $1,200.00 | 1 report"
    expect tab.texts(css("tbody td")).chunks(6).list().map(cells => cells.join(" | ")) == [
      "cy's flat | cy |  | Overdue | $1,000.00 | $3,100.00",
      "ann's flat | ann |  | Owes fees | $1,000.00 | $1,075.00",
      "bo's flat | bo |  | Paid up | $1,000.00 | $0.00",
    ]
    expect Standing.all.map(it => tab.count(css(".marks [data-standing={it.name}]")))
      == [0, 2, 2, 2, 3]

    tab.type("Search", "ann")
    expect tab.texts(css("tbody a")) == ["ann's flat"]
  })
}

test "a landlord confirms a report from the overview" with scenarios, test_tabs {
  play(() => {
    tab = three_tenancies()
    tab.click("Confirm")
    expect figures(tab)[2..]
      == ["$800.00", "1 tenancy", "$125.00", "2 tenancies", "$0.00", "0 reports"]
  })
}

test "someone with no tenancy is told so, and gets no overview" with scenarios, test_tabs {
  play(() => {
    (_, bo) = (moved_in("ann"), joined("bo"))
    expect bo.open_tab("/").is_visible("You have no tenancy yet")
    expect bo.send(Server.overview.overview()) is none
  })
}
