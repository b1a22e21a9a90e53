import ./density { Radius }

const radii: List<Radius> = [25, 50, 100]

pub view RadiusField(radius: Radius, on.choose: Radius, ...label) {
  <label ...>
    "Radius"
    <select value={radius} on.change={on.choose(value)}>
      for meters in radii { <option value="{meters}">"{meters} m"</option> }
    </select>
  </label>
}
