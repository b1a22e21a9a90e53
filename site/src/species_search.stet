// A dialog in which to find a species by typing.
import widgets/combobox
import widgets/dialog
import ./notebook
import ./species

pub view SpeciesSearch(on.pick: Text, on.close) {
  var typed = ""
  live matches = species.search(@typed, notebook.stops.flat_map(stop => stop.species))

  <dialog.Dialog class="search" aria-label="Find a species" on.close={on.close()}>
    <div class="row">
      <h2>"Find a species"</h2>
      <button class="ghost end" on.click={on.close()}>"Cancel"</button>
    </div>
    <combobox.Combobox
      aria-label="Name or code"
      placeholder="A name, a code, or one of your own"
      autofocus
      mode={:always_open}
      text={@typed}
      options={@matches}
      on.input={@typed = value}
      on.pick={
        on.pick(value.name)
        on.close()
      }
    >
      view row(found) {
        <strong class="code">{species.code(found.name)}</strong>
        <span>
          {found.name}
          <small class="muted">
            if found.scientific_name.is_empty() {
              "Your own name"
            } else {
              <i>{found.scientific_name}</i>
            }
          </small>
        </span>
      }
    </combobox.Combobox>
  </dialog.Dialog>
}
