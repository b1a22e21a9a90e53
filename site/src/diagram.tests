import test_tabs { BrowserTab, css, open_tab }
import ./helpers { hear, open_example, start_count, wren }

// The ends of a line, to the nearest ten, since a tap is only as exact as a pixel.
fn ends_of(tab: BrowserTab, selector: Str) -> List<Int> {
  ["x1", "y1", "x2", "y2"].map(name => {
    exact = tab.attribute(css(selector), name)?.to_float() else panic("the line has no {name}")
    10 * (exact / 10.0).round().to_int_clamped()
  })
}

test "the diagram draws each bird, repeat, overlap and flyover of the example" with test_tabs {
  tab = open_tab("/")
  expect tab.count(css(".diagram .marker")) == 16
  expect tab.count(css(".diagram .repeat")) == 16
  expect tab.count(css(".diagram .at-once")) == 2
  expect tab.count(css(".diagram .flyover")) == 2
  expect tab.texts(css(".diagram .code"))[..3] == ["WBWW", "CBAN", "KBTO"]
}

test "lines join a bird to its repeat call, and to the bird that it sang over" with test_tabs {
  tab = start_count()
  hear(tab, wren, -100.0, -50.0)
  hear(tab, wren, 90.0, 20.0)
  hear(tab, wren, 100.0, 50.0)
  tab.click("Same bird as 2")
  hear(tab, wren, 110.0, -20.0)
  tab.click("Sang at once with 2")
  expect ends_of(tab, ".diagram .trail") == [90, 20, 100, 50]
  expect ends_of(tab, ".diagram .at-once") == [90, 20, 110, -20]
}

test "a marker has its species' color, as its row in the table does" with test_tabs {
  tab = open_example()
  marker = tab.attribute(css(".marker", showing: "GRTI"), "style")
  expect marker == tab.attribute("Open bird 4", "style")
  expect marker != tab.attribute("Open bird 1", "style")
}
