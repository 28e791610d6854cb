// The panel of tools and dials.
import icons { Icon }
import ./shelf_dialogs
import ./questions
import ./rules/designs { Design }
import ./rules/finger { Touch }
import ./rules/pigments { Pigment, Shade, grains_per_cell }
import ./rules/tank { grains_per_jar }
import ./session { pick }
import ./settings { Pace, Tool, most_heat }

live chosen = session.chosen

action start(design: Design) {
  skip if running

  _ = await questions.replace_lamp(:start(design))
}

pub view Toolbox() {
  <section class="toolbox" aria-label="Toolbox">
    <h1>"Wax Lamp Workshop"</h1>
    <Tools/>
    <ToolOptions/>
    <LampButtons/>
    <Dials/>
    <Jars/>
    <Designs/>
  </section>
}

fn icon_of(tool: Tool) -> icons.Drawing {
  match tool {
    :touch => icons.pointer
    :glass => icons.pen_tool
    :heater => icons.flame
    :spoon => icons.droplet
    :scoop => icons.eraser
    :paint => icons.paintbrush
  }
}

view Tools() {
  <div class="choices tools" role="group" aria-label="Tool">
    for tool in Tool.all {
      <button aria-pressed={@chosen.tool == tool} on.click={pick(:tool(tool))}>
        <Icon name={icon_of(tool)}/>
        <span>{tool.label}</span>
      </button>
    }
  </div>
}

view ToolOptions() {
  <div class="options">
    match @chosen.tool {
      :touch => <Touches/>
      :glass => <label>
        <input
          type="checkbox"
          role="switch"
          checked={@chosen.is_mirrored}
          on.change={pick(:mirror(checked))}
        />
        "Mirror"
      </label>
      :heater => <Tints/>
      else => <Shades/>
    }
  </div>
}

view Touches() {
  <div class="choices" role="group" aria-label="What a touch does">
    for touch in Touch.all {
      <button aria-pressed={@chosen.touch == touch} on.click={pick(:touch(touch))}>
        <span>{touch.label}</span>
      </button>
    }
  </div>
}

view Shades() {
  for shade in Shade.all {
    <button
      class="swatch wax-{shade.name}"
      aria-label={shade.label}
      data-tip={shade.label}
      aria-pressed={@chosen.tool == @chosen.tool_for_shades() and @chosen.shade == shade}
      on.click={pick(:shade(shade))}
    ></button>
  }
}

view Tints() {
  for pigment in Pigment.all {
    <button
      class="swatch wax-{pigment.name}"
      aria-label="Heater that gathers {pigment.name}"
      data-tip="Gathers {pigment.name} from the wax on the other heaters"
      aria-pressed={@chosen.tint == pigment}
      on.click={pick(:tint(pigment))}
    ></button>
  }
  <button
    class="swatch wax-plain"
    aria-label="Plain heater"
    data-tip="Leaves the colors to blend"
    aria-pressed={@chosen.tint is none}
    on.click={pick(:tint(none))}
  ></button>
}

view LampButtons() {
  <div class="choices lamp-buttons" role="group" aria-label="Your lamp">
    <button data-tip="Undo" disabled={not session.readout.can_undo} on.click={session.send(:undo)}>
      <Icon name={icons.undo_2}/>
      <span class="sr-only">"Undo"</span>
    </button>
    <button data-tip="Redo" disabled={not session.readout.can_redo} on.click={session.send(:redo)}>
      <Icon name={icons.redo_2}/>
      <span class="sr-only">"Redo"</span>
    </button>
    <button on.click={shelf_dialogs.ask_for_name()}><span>"Keep"</span></button>
    <button on.click={shelf_dialogs.open_shelf()}><span>"Shelf"</span></button>
  </div>
}

view Jars() {
  <div class="jars">
    <h3>"Left in the jars"</h3>
    for pigment in Pigment.all {
      grains = session.readout.jars.grains(pigment)
      <div class="dial wax-{pigment.name}">
        {pigment.name}
        <div class="level"><div style.width="{100 * grains / grains_per_jar}%"></div></div>
        <output>{(grains / grains_per_cell).with_commas()}</output>
      </div>
    }
    <p>"{session.readout.wax_cells.with_commas()} cells of wax in the lamp"</p>
  </div>
}

view Dials() {
  <div class="dials">
    <div class="dial">
      "Heat"
      <input
        type="range"
        aria-label="Heat"
        min="0"
        max={most_heat}
        step="10"
        value={@chosen.heat}
        on.input={pick(:heat(value))}
      />
      <output>
        if @chosen.heat == 0 { "Off" } else { "{@chosen.heat}%" }
      </output>
    </div>
    <div class="choices" role="group" aria-label="Pace">
      for pace in Pace.all {
        <button aria-pressed={@chosen.pace == pace} on.click={pick(:pace(pace))}>
          <span>{pace.label}</span>
        </button>
      }
    </div>
    <label>
      <input
        type="checkbox"
        role="switch"
        checked={@chosen.shows_warmth}
        on.change={pick(:warmth(checked))}
      />
      "Show each cell's warmth"
    </label>
  </div>
}

view Designs() {
  <div class="designs">
    <h3 id="designs">"Start a new lamp"</h3>
    <div class="choices" role="group" aria-labelledby="designs">
      for design in Design.all {
        <button on.click={start(design)}><span>{design.label}</span></button>
      }
    </div>
  </div>
}
