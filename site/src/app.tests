import test_tabs { TestColor, css, open_tab, wait }

test "the ember glows against a plain gray wall" with test_tabs {
  tab = open_tab("/")
  wait(100ms)
  street = css("canvas.street")
  box = tab.bounding_box(street)
  ember = tab.color_at(street, box.width / 2.0, box.height / 2.0)
  expect ember.r > ember.g > ember.b and ember.a == 255
  wall = tab.color_at(street, box.width / 2.0 + 60.0, box.height / 2.0)
  expect wall == TestColor { r: 76, g: 76, b: 76, a: 255 }
}
