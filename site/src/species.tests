fn offered(typed: Str, used: List<Text> = []) -> List<Text> {
  search(typed, used).map(it => it.name)
}

expect code("Bananaquit") == "BANA"
expect code("Great Tinamou") == "GRTI"
expect code("Keel-billed Toucan") == "KBTO"
expect code("Collared Forest-Falcon") == "COFF"
expect code("White-breasted Wood-Wren") == "WBWW"
expect code("yigüirro") == "YIGÜ"

test "no two listed species share a code" {
  expect Set.of(checklist.map(it => code(it.name))).size == checklist.size
}

expect common.all(name => not named(name).scientific_name.is_empty())

expect offered("kbto") == ["Keel-billed Toucan"]
expect offered("keel billed toucan") == ["Keel-billed Toucan"]
expect offered("Pharomachrus") == ["Resplendent Quetzal", "Pharomachrus"]
expect offered(" Snowcap ") == ["Snowcap"]
expect offered("snowcap", used: ["Snowcap", "Snowcap"]) == ["Snowcap"]
expect offered("  ", used: ["Bay Wren"]).size == checklist.size
