import test_tabs { BrowserTab, css, open_tab, role, wait }
import ./survey_cases { make_survey }

with test_tabs

fn surveys_listed(tab: BrowserTab) -> List<Text> { tab.texts(css(".survey .about")) }

test "a survey needs a name, and has a radius of 50 m unless she picks another" {
  tab = open_tab("/")
  make_survey(tab, " River ")
  expect tab.value("Survey name") == "River" and tab.value("Radius") == "50"
  tab.click("All stops")

  tab.click("New survey")
  expect tab.texts(css("option")) == ["25 m", "50 m", "100 m"]
  tab.type("Name", " ")
  expect tab.is_disabled("Make survey")
  tab.type("Name", "Ridge")
  tab.type("Radius", "100 m")
  tab.click("Make survey")
  tab.back()
  expect surveys_listed(tab) == ["Ridge 0 stops, within 100 m", "River 0 stops, within 50 m"]
}

test "its name and radius can be changed, and a blank name isn't saved" {
  tab = open_tab("/")
  make_survey(tab, "River")
  tab.type("Survey name", "Río Sucio")
  tab.type("Survey name", "")
  tab.type("Radius", "25 m")
  tab.reload()
  expect tab.value("Survey name") == "Río Sucio" and tab.value("Radius") == "25"
}

test "a survey is deleted only after a yes, and its link then says so" {
  tab = open_tab("/")
  make_survey(tab, "River")
  address = tab.address()
  tab.click("All stops")
  tab.click("Delete River")
  tab.click("Cancel")
  expect surveys_listed(tab).size == 1
  tab.click("Delete River")
  tab.click(role(:button, "Delete"))
  tab.visit(address)
  expect surveys_listed(tab) == [] and tab.is_visible("That survey isn't saved in this browser.")
}

test "damaged surveys are reported" {
  tab = open_tab("/")
  tab.store(:unsent, "surveys", `{"all":{"a":{"id":"a","name":"River","radius":30}}}`)
  tab.reload()
  expect tab.is_visible("Your saved surveys couldn't be read, so their stops are in none.")
}

test "with no room for a survey she's warned until it's saved" {
  tab = open_tab("/")
  tab.set_storage_full(true)
  make_survey(tab, "River")
  wait(1s)
  expect tab.is_visible(css(".unsaved"))
  tab.set_storage_full(false)
  tab.click("Try saving again")
  wait(1s)
  expect not tab.is_visible(css(".unsaved"))
  tab.reload()
  expect tab.value("Survey name") == "River"
}
