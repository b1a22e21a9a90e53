import test_tabs { css, open_tab }

test "the diagram draws each bird, repeat, overlap and flyover of the example" with test_tabs {
  tab = open_tab("/")
  expect tab.count(css(".diagram .marker")) == 16
  expect tab.count(css(".diagram .repeat")) == 16
  expect tab.count(css(".diagram .at-once")) == 2
  expect tab.count(css(".diagram .flyover")) == 2
  expect tab.texts(css(".diagram .code"))[..3] == ["WBWW", "CBAN", "KBTO"]
}
