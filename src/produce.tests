import test_tabs { css }
import server/scenarios { anonymous }
import ./account { joined, signed_in }
import ./main { play }

test "a new store has no produce, and a visitor can't read the list" with scenarios, test_tabs {
  play(() => {
    expect signed_in("admin").open_tab("/produce").is_visible("No produce yet")
    expect anonymous().send(Server.produce.list()) fails e and e.kind is :signed_out
  })
}
