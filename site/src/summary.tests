import test_tabs { css, open_tab }
import ./pages { add_block, choose_time }

with test_tabs

test "long titles and badges stay inside their cards, and a badge doesn't move the lanes" {
  set_time_limit(120s)
  tab = open_tab("/")
  widths = [320, 360, 414, 480, 520, 799, 800, 1000, 1120, 1400]
  var heights = List<F64>()
  for width in widths {
    tab.resize(width, 800)
    heights.push(tab.bounding_box(css(".summary")).height)
  }

  add_block(tab, 5, "Walk-ins", "09:00", "17:00")
  expect tab.texts(css(".summary .badge")) == ["+45 min", "+392 min", "−37", "+37"]
  for i, width in widths {
    tab.resize(width, 800)
    expect not tab.overflows_horizontally(css(".summary :is(.panel, dt, dd)"))
    expect tab.bounding_box(css(".summary")).height == heights[i]
  }
}

test "the lanes don't move when her time turns out to be too late" {
  set_time_limit(120s)
  tab = open_tab("/")
  for width in [320, 360, 414, 520, 800, 1120, 1150, 1400] {
    tab.resize(width, 800)
    choose_time(tab, "15:30")
    height = tab.bounding_box(css(".summary")).height
    choose_time(tab, "16:30")
    expect tab.bounding_box(css(".summary")).height == height
  }
}
