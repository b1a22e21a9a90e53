// The species that the surveyor has at hand.
import icons { Icon }
import ./notebook
import ./species
import ./species_search { SpeciesSearch }
import ./stop { Stop }

pub view SpeciesPicker(stop: Stop, edit picked: Text?) {
  var is_searching = false

  fn bring_to_hand(name: Text) {
    notebook.change(it => it.keep_at_hand(name))
    @picked = name
    Window.scroll_into_view("picked-species")
  }

  if @is_searching {
    <SpeciesSearch on.pick={bring_to_hand(value)} on.close={@is_searching = false}/>
  }
  <div class="picker" role="group" aria-label="Species">
    <button class="plain find" on.click={@is_searching = true}>
      <Icon name={icons.search}/>
      "Other species"
    </button>
    for name in stop.species {
      <button
        id={if @picked == name { "picked-species" }}
        class="plain species tinted"
        style.--hue={stop.hue_of(name)}
        aria-label={name}
        aria-pressed={@picked == name}
        on.click={@picked = name}
      >
        <strong>{species.code(name)}</strong>
        <span>{name}</span>
      </button>
    }
  </div>
}
