import shading { vec2 }
import test_tabs { open_tab, wait }
import ./visit { color_near, is_dark, is_leaf_green, open_page, redraw }

with test_tabs

const ferns_stalk = vec2(71.5, 170)
const open_water = vec2(160, 110)

test "the cells develop the fern, and it's still there after the GPU has been lost" {
  set_time_limit(120s)
  tab = open_page()
  redraw(tab)
  expect not is_leaf_green(color_near(tab, "#dish", ferns_stalk))
  wait(6s)
  tab.lose_gpu(missing_for: 1s)
  wait(3s)
  redraw(tab)
  expect is_leaf_green(color_near(tab, "#dish", ferns_stalk))
  expect is_dark(color_near(tab, "#dish", open_water))
}

test "a browser with no GPU is told so" {
  tab = open_tab("/")
  wait(100ms)
  expect tab.is_visible("This page needs a browser with WebGPU.")
}
