import shading { Vec2, vec2 }
import test_tabs { BrowserTab, TestColor, css, open_blank_tab, open_tab, wait }

with test_tabs

fn open_with_gpu() -> BrowserTab {
  tab = open_blank_tab()
  tab.add_gpu()
  tab.resize(960, 480)
  tab.visit("/")
  wait(50ms)
  tab
}

fn color_at(tab: BrowserTab, at: Vec2) -> TestColor {
  tab.color_at(css("canvas"), F64(at.x) * 2.0, F64(at.y) * 2.0)
}

test "there's a blue sky, over black loam, over red clay" {
  set_time_limit(120s)
  tab = open_with_gpu()
  (sky, loam, clay) =
    (color_at(tab, vec2(200, 10)), color_at(tab, vec2(80, 165)), color_at(tab, vec2(30, 192)))
  expect sky.b > 150 and sky.r < 120
  expect max(loam.r, max(loam.g, loam.b)) < 60
  expect clay.r > 150 and clay.g < 90
}

test "a browser with no GPU is told what it lacks" {
  tab = open_tab("/")
  wait(50ms)
  expect tab.is_visible("This page needs WebGPU.")
}

test "there's a yellow sun, and a dark fir against the sky" {
  set_time_limit(120s)
  tab = open_with_gpu()
  (sun, fir) = (color_at(tab, vec2(372, 43)), color_at(tab, vec2(34, 80)))
  expect sun.r > 220 and sun.g > 180 and sun.b < 120
  expect fir.b < 100
}
