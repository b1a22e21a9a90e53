// The species that the surveyor has at hand.
import ./species
import ./stop { Stop }

pub view SpeciesPicker(stop: Stop, edit picked: Text?) {
  <div class="picker" role="group" aria-label="Species">
    for name in stop.species {
      <button
        class="plain species tinted"
        style.--hue={stop.hue_of(name)}
        aria-label={name}
        aria-pressed={@picked == name}
        on.click={@picked = name}
      >
        <strong>{species.code(name)}</strong>
        <span>{name}</span>
      </button>
    }
  </div>
}
