import test_tabs
import ./helpers { choose_village, name_at, open_page, use_tool }

with test_tabs

test "a village that was replaced can be brought back after a reload" {
  tab = open_page()
  use_tool(tab, "Dairy", [(5, 8)])
  choose_village(tab, "Start from an empty field")
  tab.reload()
  choose_village(tab, "Bring back my last village")
  expect name_at(tab, 5, 8) == "At the dairy"
}
