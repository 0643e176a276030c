import test_tabs { css, open_tab }

test "the stream is blue and the lawn is green" with test_tabs {
  tab = open_tab("/")
  (stream, lawn) =
    (tab.color_at(css("#map"), 720.0, 126.0), tab.color_at(css("#map"), 360.0, 126.0))
  expect stream.b > stream.g and lawn.g > lawn.b
}
