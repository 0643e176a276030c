import test_tabs { BrowserTab }
import ../helpers {
  color_of, has_color, open_page, pause_after, plan_for, point, saddle, shows_color, use_tool,
  wait_for_paint,
}
import ../rules/source { Source }

with test_tabs

test "the stream is blue and the lawn is green" {
  tab = open_page()
  wait_for_paint()
  (stream, lawn) = (color_of(tab, 11.0, 1.0), color_of(tab, 13.0, 0.0))
  expect stream.b > stream.g and lawn.g > lawn.b
}

test "the beagle is drawn where he lost the herring, and goes home once the village changes" {
  set_time_limit(120s)
  tab = open_page()
  tab.click("Let Biscuit out")
  pause_after(tab, 46)
  tab.click("Nose’s view")
  wait_for_paint()
  expect shows_color(tab, 14, 5, saddle)
  use_tool(tab, "Tree", [(0, 3)])
  wait_for_paint()
  expect not shows_color(tab, 14, 5, saddle)
}

test "a new neighbor's route is dotted on the map before the day is played" {
  tab = open_page()
  use_tool(tab, "Home", [(4, 1)])
  point(tab, 0, 0)
  wait_for_paint()
  expect shows_color(tab, 6, 1, Source.elsie.color)
    and not shows_color(tab, 6, 2, Source.elsie.color)
}

// Looks along the last of four lanes, across the stream on Dev's way to the fish stall.
fn has_dots_of_dev(tab: BrowserTab) -> Bool {
  wait_for_paint()
  List
    .filled_by(20, step => 11.0 + F64(step) / 40.0)
    .any(x => has_color(tab, x, 8.195, Source.dev.color))
}

test "the dotted routes follow a change of errands at once" {
  set_time_limit(120s)
  tab = open_page()
  plan_for(tab, :dev)
  tab.click("Remove Cora")
  expect has_dots_of_dev(tab)
  tab.click("Remove Fish stall")
  expect not has_dots_of_dev(tab)
}
