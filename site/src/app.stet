// The page: a lamp, with a toolbox on one side and its family tree on the other.
import browser
import ./session
import ./toolbox { Toolbox }

view Page() {
  <main class="workshop dark">
    <canvas
      id="lamp"
      role="img"
      aria-label="A glass lamp, in which colored wax rises and sinks"
      on.mount={session.show_lamp_on(element)}
    ></canvas>
    <Toolbox/>
    <FamilyTree/>
    if session.has_gpu == false {
      <p class="hint" role="alert">"This page needs a browser with WebGPU."</p>
    }
  </main>
}

view FamilyTree() {
  <aside class="family">
    <header>
      <h2>"Family tree"</h2>
      <ul class="tally">
        <li>{session.readout.blobs.with_noun("blob", "blobs")}</li>
        <li class="splits">{session.readout.splits.with_noun("split", "splits")}</li>
        <li class="mergers">{session.readout.mergers.with_noun("merger", "mergers")}</li>
      </ul>
    </header>
    <canvas
      id="ribbon"
      role="img"
      aria-label="A strand for each blob, with the present at the top"
      on.mount={session.show_ribbon_on(element)}
    ></canvas>
  </aside>
}
