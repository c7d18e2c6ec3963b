import shading { vec2 }
import test_tabs { open_tab }
import ./looking { color_on_ground, is_gray, is_green, is_turquoise, open_valley }

with test_tabs

test "the valley is gray gravel, with a green edge and a tarn" {
  tab = open_valley()
  expect is_gray(color_on_ground(tab, vec2(38, 40)))
  expect is_green(color_on_ground(tab, vec2(10, 94)))
  expect is_turquoise(color_on_ground(tab, vec2(64, 23)))
}

test "a browser with no GPU is told so" {
  expect open_tab("/").is_visible("This page needs WebGPU.")
}
