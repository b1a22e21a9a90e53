// Birds of Costa Rica's forests. A species is known by its English name, and needn't be listed
// here.
import text_search
import unicode

pub data Species { name: Text, scientific_name: Text = "" }

const checklist_text: Str = embed "checklist.txt"
const checklist: List<Species> = checklist_text.lines().map(line => read_species(line))

// The checklist has this for a bird whose species isn't known.
pub const unidentified = "Unidentified Bird"

// A first stop has these at hand.
pub const common: List<Text> = [
  "White-breasted Wood-Wren", "Chestnut-backed Antbird", "Keel-billed Toucan", "Great Tinamou",
  "Rufous Motmot", "Montezuma Oropendola", "Mealy Amazon",
]

fn read_species(line: Str) -> Species {
  (name, some(scientific_name)) = line.cut('|') else panic("a checklist line has two names")
  Species { name, scientific_name }
}

pub fn named(name: Str) -> Species {
  checklist.first_where(it => it.name == name) else Species { name }
}

// The four-letter code that bird banders would make of a name, such as KBTO for Keel-billed Toucan.
pub fn code(name: Str) -> Text {
  words = name.replace("-", " ").words().list().map(word => Text(word))
  is_last_pair_joined = name.cut(' ').1?.has('-') else false
  letters_taken: List<Int> = match words.size {
    0 | 1 => [4]
    2 => [2, 2]
    3 if is_last_pair_joined => [2, 1, 1]
    3 => [1, 1, 2]
    else => [1, 1, 1, 1]
  }

  var letters = ""
  for index, word in words {
    letters.add(unicode.first_graphemes(word, letters_taken.get(index) else break))
  }

  unicode.upper(letters)
}

// Names that differ only in case, accents, hyphens or spaces are one species.
fn spelling(name: Str) -> Text { text_search.fold(name).replace("-", "").replace(" ", "") }

// What to offer for some typed text, from the checklist and from names that the surveyor has
// `used`. An exact name or code comes first. A name that's new comes last, as it was typed.
pub fn search(typed: Str, used: [Text]) -> List<Species> {
  wanted = spelling(unicode.trim(typed))
  known = Set.of(checklist + used.map(name => named(name)))
  var exact = List<Species>(), others = List<Species>()
  for it in known {
    spellings = [spelling(it.name), spelling(code(it.name)), spelling(it.scientific_name)]
    if not wanted.is_empty() and spellings.has(wanted) {
      exact.push(it)
    } else if spellings.any(text => text.contains(wanted)) {
      others.push(it)
    }
  }

  if exact.is_empty() and not wanted.is_empty() {
    others.push(Species { name: unicode.trim(typed) })
  }

  exact + others
}
