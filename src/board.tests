import test_tabs { open_tab }
import server/scenarios
import ./main { play }

test "a visitor finds a new server's board empty" with scenarios, test_tabs {
  play(() => {
    expect open_tab("/").is_visible("There are no quilts for sale just now.")
  })
}
