import ./diagram { Diagram, Legend }
import ./example { example_stop }

view Page() {
  <main class="flow narrow">
    <figure class="sky dark">
      <Diagram stop={example_stop()} role="img" aria-label="An example stop"/>
      <Legend/>
    </figure>
  </main>
}
