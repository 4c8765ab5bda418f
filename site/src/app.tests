import test_tabs { BrowserTab, TestColor, css, open_blank_tab, open_tab, wait }

fn open_with_gpu() -> BrowserTab {
  tab = open_blank_tab()
  tab.add_gpu()
  tab.resize(480, 300)
  tab.visit("/")
  wait(50ms)
  tab
}

fn brightness(color: TestColor) -> Int { max(color.r, max(color.g, color.b)) }

test "foam lies at the bottom of the frame, under dark air" with test_tabs {
  set_time_limit(2m)
  tab = open_with_gpu()
  expect brightness(tab.color_at(css("canvas"), 240.0, 250.0)) > 70
  expect brightness(tab.color_at(css("canvas"), 240.0, 16.0)) < 50

  rail = tab.color_at(css("canvas"), 240.0, 4.0)
  expect rail.r > rail.g > rail.b and rail.r > 120
  water = tab.color_at(css("canvas"), 20.0, 290.0)
  expect water.b > water.r and 40 < water.b < 120
}

test "a browser with no GPU is told what it needs" with test_tabs {
  expect open_tab("/").is_visible("This page needs WebGPU.")
}
