// The stops that are in no survey, to tick and add to one.
import locale
import ./notebook

pub view AddStops(survey_id: Text) {
  var ticked = Set<Text>()
  live offered = notebook.entries_in(none)

  // Another tab may have moved or deleted a stop since it was ticked.
  live chosen = @offered.map(entry => entry.id).filter(id => @ticked.has(id))

  fn add_chosen() {
    claim never uses Storage.set_file

    (stops, to) = (@chosen, survey_id)
    notebook.change_surveys(it => {
      for stop in stops { it.move(stop, to) }
    })

    @ticked.clear()
  }

  if @offered.is_empty() { return }
  <section class="screen-only">
    <hgroup>
      <h2>"Add stops"</h2>
      <p>"These are in no survey. Tick those that belong in this one."</p>
    </hgroup>
    <ul>
      for entry in @offered {
        <li>
          <label>
            <input
              type="checkbox"
              aria-label="Add {entry.stop.name}"
              checked={@ticked.has(entry.id)}
              on.change={
                if checked { @ticked.add(entry.id) } else { @ticked.swap_remove(entry.id) }
              }
            />
            <span>
              "{entry.stop.name} "<small class="muted">{locale.date_time(entry.stop.began)}</small>
            </span>
          </label>
        </li>
      }
    </ul>
    <div class="row">
      <button disabled={@chosen.is_empty()} on.click={add_chosen()}>
        "Add {@chosen.size.with_noun("stop", "stops")}"
      </button>
    </div>
  </section>
}
