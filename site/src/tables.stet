// What the page's tables share.
import extra/data_table { Query }
import ./species

// A table has all its rows on one page. Its columns then fit their contents, and it prints whole.
pub const one_page = Query { page_size: 100_000 }

pub view SpeciesName(name: Str) {
  "{name} "
  <i class="muted wide-only screen-only">{species.named(name).scientific_name}</i>
}
