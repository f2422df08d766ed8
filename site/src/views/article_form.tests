import test_tabs { css }
import ../own_articles { open_with }
import ../rules/samples { mill_a }

test "every box fills its place, in either form and at any width" with test_tabs {
  (saved, address) = each((0, "/add"), (1, "/add"), (1, "/articles/mine-0/edit"))
  tab = open_with(List.filled(saved, mill_a))
  tab.visit(address)
  for width in [320, 390, 600, 1280] {
    tab.resize(width, 800)
    places = tab.bounding_boxes(css("form > label, .pair > *"))
    boxes = tab.bounding_boxes(css("form input, form textarea"))
    expect boxes.size == Field.all.size
    expect boxes.map(it => (it.x, it.width)) == places.map(it => (it.x, it.width))
    expect tab.bounding_box("Story").width == tab.bounding_box("Outlet").width
  }
}
