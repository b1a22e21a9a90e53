// A made-up stop in lowland rainforest, to show what a count yields.
import ./count { Count }
import ./periods { Second, count_seconds }
import ./spot { Bearing, Meters, Spot }
import ./stop { Flyover, Sightings, Stop }

const wren = "White-breasted Wood-Wren"
const antbird = "Chestnut-backed Antbird"
const toucan = "Keel-billed Toucan"
const tinamou = "Great Tinamou"
const motmot = "Rufous Motmot"
const oropendola = "Montezuma Oropendola"
const amazon = "Mealy Amazon"
const trogon = "Slaty-tailed Trogon"
const manakin = "White-collared Manakin"
const macaw = "Great Green Macaw"

pub fn example_stop() -> Stop {
  flyovers: List<Flyover> = [
    Flyover { species: amazon, second: 75, heading: 250, size: 6 },
    Flyover { species: macaw, second: 410, heading: 20, size: 2 },
  ]

  Stop {
    name: "Sarapiquí river trail",
    began: Moment.checked_from_ms(0) else panic("0 is a moment"),
    species: [wren, antbird, toucan, tinamou, motmot, oropendola, amazon, trogon, manakin, macaw],
    timer: :ended(count_seconds),
    sightings: Sightings { count: example_count(), flyovers },
  }
}

fn example_count() -> Count {
  var count = Count()
  near_wren = add(edit count, wren, [(6, 48, 18), (95, 64, 25), (188, 52, 33), (430, 30, 24)])
  far_wren = add(edit count, wren, [(188, 62, 55), (505, 74, 62)])
  add(edit count, wren, [(262, 205, 40)])
  count.mark_at_once(near_wren, far_wren)

  west_antbird = add(edit count, antbird, [(14, 255, 28), (58, 268, 38), (340, 243, 40)])
  its_mate = add(edit count, antbird, [(58, 292, 36), (345, 301, 48)])
  add(edit count, antbird, [(395, 128, 66)])
  count.mark_at_once(west_antbird, its_mate)

  add(edit count, toucan, [(25, 335, 80), (150, 345, 70), (310, 356, 76)])
  add(edit count, toucan, [(214, 160, 85), (470, 170, 74)])
  add(edit count, tinamou, [(41, 115, 110), (380, 106, 108)])
  add(edit count, motmot, [(70, 165, 30), (132, 150, 40)])
  add(edit count, motmot, [(140, 18, 58)])
  add(edit count, oropendola, [(88, 222, 78), (200, 231, 88), (560, 213, 90)])
  add(edit count, trogon, [(109, 98, 44), (290, 108, 34)])
  add(edit count, trogon, [(548, 288, 82)])
  add(edit count, manakin, [(171, 325, 10), (230, 338, 18)])
  add(edit count, manakin, [(331, 245, 7)])
  count
}

// Adds a bird that made these calls, and returns its id.
fn add(edit count: Count, species: Str, calls: [(Second, Bearing, Meters)]) -> ignorable Int {
  var ids = List<Int>()
  for (second, bearing, meters) in calls {
    ids.push(count.hear(species, second, Spot { bearing, meters }))
  }

  for repeat in ids[1..] { count.merge(ids[0], repeat) }
  count.confirm(ids[0])
  ids[0]
}
