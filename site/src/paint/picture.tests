import test_tabs
import ../helpers { open_page, point, shows_color, use_tool, wait_for_paint }
import ../rules/source { Source }

with test_tabs

const saddle = "#37302f"

test "the beagle is drawn where he lost the herring, and goes home once the village changes" {
  tab = open_page()
  tab.click("Skip to breakfast")
  wait_for_paint()
  expect shows_color(tab, 14, 5, saddle)
  use_tool(tab, "Tree", [(0, 3)])
  wait_for_paint()
  expect not shows_color(tab, 14, 5, saddle)
}

test "a new neighbor's route is dotted on the map before the day is played" {
  tab = open_page()
  use_tool(tab, "Home", [(4, 1)])
  point(tab, 0, 0)
  wait_for_paint()
  expect shows_color(tab, 6, 1, Source.elsie.color)
    and not shows_color(tab, 6, 2, Source.elsie.color)
}
