import test_tabs
import ./helpers { download_lines, download_rows, toucan, wren }
import ./prepared_stops { open_first_screen }
import ./survey_cases {
  add_to_survey, antbird, lone_motmots, make_survey, motmot, open_survey, river_stops,
  unfinished_stops,
}

with test_tabs

// The estimates here are from a separate fit.
test "a survey's table downloads with four decimals, and empty cells for what isn't given" {
  tab = open_survey(river_stops() + unfinished_stops())
  expect download_lines(tab, "Download table") == [
    "survey,radius_m,full_counts,species,stops,birds,new_in_period_1,new_in_period_2,new_in_period_3,new_in_period_4,new_in_period_5,heard_per_ha,share_missed,estimated_per_ha,lowest_per_ha,highest_per_ha,why_no_estimate",
    "River,50,3,{wren},2,16,8,4,2,1,1,6.7906,0.0468,7.1238,6.8203,10.3243,",
    "River,50,3,{antbird},2,10,2,2,2,2,2,4.2441,,,,,Not declining",
    "River,50,3,{toucan},1,3,2,1,0,0,0,1.2732,,,,,Too few birds",
  ]

  expect tab.downloads()[0].name == "River densities.csv"
}

test "a range with no ceiling has an empty cell for it" {
  expect download_lines(open_survey(lone_motmots()), "Download table")[1..] == [
    "River,50,6,{motmot},6,6,3,1,1,1,0,1.2732,0.0591,1.3532,1.2746,,",
    "River,50,6,Unidentified Bird,6,6,6,0,0,0,0,1.2732,,,,,Not a species",
  ]
}

test "every CSV of stops ends each row with its stop's survey" {
  tab = open_first_screen(river_stops() + unfinished_stops())
  make_survey(tab, "River")
  expect not tab.is_visible("Download table") and not tab.is_visible("Download stops")
  add_to_survey(tab, ["A", "B", "C", "E"])
  lines = download_lines(tab, "Download stops")
  expect lines[0].ends_with(",notes,survey") and lines[1..].all(line => line.ends_with(",River"))
  expect lines[1..].count(line => line.contains(",stop,")) == 3
  expect lines[1..].count(line => line.contains(",bird,")) == 29 and lines.size == 33

  tab.click("A")
  expect download_rows(tab) == lines[1..14]

  // D ended early, and is in no survey.
  tab.visit("/")
  all = download_rows(tab)
  expect all[..32] == lines[1..] and all.size == 39 and all[32..].all(row => row.ends_with(","))

  tab.click("See an example")
  expect download_rows(tab).all(row => row.ends_with(","))
}

test "a survey's CSV of stops has those that finished without being full counts" {
  tab = open_survey(unfinished_stops())
  expect download_lines(tab, "Download stops")[1..].map(line => line[..2]) == List.filled(7, "D,")
}
