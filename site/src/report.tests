import ./example { example_stop }
import ./spot { Spot }
import ./stop { next_stop }

fn small_stop() -> Stop {
  var stop = Stop {
    ..next_stop([], example_stop().began),
    timer: :ended(300),
    notes: "=rain, wind",
  }

  edit count = stop.sightings.count
  first = count.hear("Great Tinamou", 10, Spot { bearing: 40, meters: 30 })
  repeat = count.hear("Great Tinamou", 250, Spot { bearing: 45, meters: 35 })
  rival = count.hear("Great Tinamou", 250, Spot { bearing: 200, meters: 110 })
  count.mark_at_once(repeat, rival)
  count.merge(first, repeat)
  stop.sightings.flyovers.push(Flyover {
    species: "Rufous Motmot",
    second: 130,
    heading: 90,
    size: 4,
  })

  stop
}

test "species are added up across stops, with flyovers apart" {
  totals = species_totals([example_stop(), small_stop()])
  expect totals.has(SpeciesTotal { species: "Great Tinamou", stops: 2, birds: 3 })
  expect totals.has(SpeciesTotal { species: "Rufous Motmot", stops: 1, birds: 2, flew_over: 4 })
  expect totals.last() == SpeciesTotal { species: "Mealy Amazon", flew_over: 6 }
  expect totals.sum(it => it.birds) == 18
}

test "the commonest species comes first, and those that tie are in order of name" {
  expect species_totals([]) == []
  expect species_totals([example_stop()]).map(it => "{it.birds} {it.species}")[..4] == [
    "3 Chestnut-backed Antbird",
    "3 White-breasted Wood-Wren",
    "2 Keel-billed Toucan",
    "2 Rufous Motmot",
  ]
}

test "the spreadsheet has a row for the stop, each bird and each flyover" {
  lines = spreadsheet([(small_stop(), "River")]).replace("\"", "").lines()
  expect lines.map(line => line.replace("Stop 1,1970-01-01T00:00:00.000Z,", ""))[1..] == [
    "stop,,,,,,,,,,,300,,'=rain, wind,River",
    "bird,Great Tinamou,1,1,1,10,40,30,false,2,2,,,,River",
    "bird,Great Tinamou,2,1,3,250,200,,true,1,1,,,,River",
    "flyover,Rufous Motmot,,4,2,130,90,,,,,,,,River",
  ]
}

expect [0.047, 0.00004, 12.0].map(it => "{four_decimals(it)}") == ["0.0470", "0.0000", "12.0000"]
expect csv.decode<Record>(spreadsheet([(example_stop(), "")]), ',')[0].share_missed == 0.047
