import test_tabs { css }
import ../own_articles { open_with }
import ../rules/samples { mill_a }

test "every box fills its place, in either form and at any width" with test_tabs {
  tab = open_with([mill_a])
  tab.visit(each("/add", "/articles/mine-0/edit"))
  for width in [320, 390, 600, 1280] {
    tab.resize(width, 800)
    places = tab.bounding_boxes(css("form > label, .pair > *"))
    boxes = tab.bounding_boxes(css("form input, form textarea"))
    expect boxes.size == Field.all.size
    expect boxes.map(it => (it.x, it.width)) == places.map(it => (it.x, it.width))
  }
}
