// How the page starts. Its other tests are in page_tests/.
import test_tabs { open_tab }

test "the page starts playing unless motion is reduced" with test_tabs {
  tab = open_tab("/")
  tab.click("Pause")
  expect tab.is_visible("Play")
}

test "a browser with no GPU is told what it needs" with test_tabs {
  expect open_tab("/").is_visible("This page needs WebGPU.")
}
