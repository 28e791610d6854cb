// The panel of tools and dials.
import ./rules/designs { Design }
import ./session
import ./settings { Pace, Settings }

pub var chosen = Settings {}

pub view Toolbox() {
  <section class="toolbox" aria-label="Toolbox">
    <h1>"Wax Lamp Workshop"</h1>
    <Dials/>
    <Designs/>
  </section>
}

view Dials() {
  <div class="dials">
    <label class="dial">
      "Heat"
      <input type="range" aria-label="Heat" min="0" max="200" step="10" value={edit @chosen.heat}/>
      <output>
        if @chosen.heat == 0 { "Off" } else { "{@chosen.heat}%" }
      </output>
    </label>
    <div class="choices" role="group" aria-label="Pace">
      for pace in Pace.all {
        <button aria-pressed={@chosen.pace == pace} on.click={@chosen.pace = pace}>
          {pace.label}
        </button>
      }
    </div>
  </div>
}

view Designs() {
  <div class="designs">
    <h3 id="designs">"Start a new lamp"</h3>
    <div class="choices" role="group" aria-labelledby="designs">
      for design in Design.all {
        <button on.click={session.send(:start(design))}>{design.label}</button>
      }
    </div>
  </div>
}
