import test_tabs { css }
import ./helpers { end_early, hear, start_count, toucan, wren }

test "finished stops are added up, and download together or one at a time" with test_tabs {
  tab = start_count()
  hear(tab, wren, 90.0, 0.0)
  hear(tab, wren, -90.0, 0.0)
  end_early(tab)
  tab.click("Download CSV")

  tab.click("New stop")
  tab.click("Start the count")
  hear(tab, wren, 90.0, 0.0)
  tab.click("Flyover")
  hear(tab, toucan, 90.0, 0.0)
  tab.click("All stops")
  expect tab.texts(css("tbody tr")) == ["{wren} Henicorhina leucosticta 1 2 0"]

  tab.click("Stop 2")
  end_early(tab)
  tab.click("All stops")
  expect tab.texts(css("tbody tr"))
    == ["{wren} Henicorhina leucosticta 2 3 0", "{toucan} Ramphastos sulfuratus 0 0 1"]

  tab.click("Download CSV")
  expect tab.downloads().map(file => "{file.name}, {file.text().lines().size} lines")
    == ["Stop 1.csv, 4 lines", "Point counts.csv, 7 lines"]
}
