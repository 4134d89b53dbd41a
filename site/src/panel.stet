// The bar of tools and dials, and their keys.
import icons { Icon }
import widgets/menus
import widgets/shortcuts
import ./controls
import ./designs { Design }
import ./toaster { Stage }
import ./tools { Tool }

table tip_for(tool: Tool) -> Str {
  :knife      => "Drag to cut a thin slot"
  :punch      => "Click or drag to take out a wide piece"
  :perforator => "Drag to cut a dashed line, whose bridges run hot"
  :tape       => "Lay new foil over a cut. It won't stick where the foil has melted"
}

table lever_label(is_sketching: Bool, stage: Stage) -> Str {
  true  | _         => "Cut it out"
  false | :toasting => "Pop it up"
  false | _         => "Toast"
}

type Shortcut = choose(Tool) | mirror | flip | undo | lever

const keys: List<shortcuts.Command<Shortcut>> = [
  shortcuts.Command { id: :choose(:knife), label: "Knife", keys: "1" },
  shortcuts.Command { id: :choose(:punch), label: "Punch", keys: "2" },
  shortcuts.Command { id: :choose(:perforator), label: "Perforator", keys: "3" },
  shortcuts.Command { id: :choose(:tape), label: "Tape", keys: "4" },
  shortcuts.Command { id: :mirror, label: "Mirror", keys: "m" },
  shortcuts.Command { id: :flip, label: "Flip", keys: "f" },
  shortcuts.Command { id: :undo, label: "Undo", keys: "mod+z" },
  shortcuts.Command { id: :lever, label: "Toast or pop", keys: "t" },
]

var listener = shortcuts.Listener()

pub fn hear_key(event: KeyEvent) {
  shortcut = @listener.press(event, keys) else return
  if event.repeat and shortcut != :undo { return }
  match shortcut {
    :choose(tool) => controls.choose(tool)
    :mirror => controls.toggle_mirror()
    :flip => controls.send(:flip)
    :undo => controls.send(:undo)
    :lever => controls.send(:pull_lever)
  }
}

pub view Panel() {
  <footer class="panel">
    <div class="half">
      <Tools/>
      <Sheets/>
    </div>
    <div class="half">
      <Layers/>
      <ToasterDials/>
    </div>
  </footer>
}

view Tools() {
  <div class="group" role="group" aria-label="Tools">
    <div class="segmented">
      for tool in Tool.all {
        <button
          aria-label={tool.label}
          aria-pressed={controls.tool == tool and not controls.dials.is_sketching}
          disabled={controls.dials.is_sketching}
          data-tip={tip_for(tool)}
          data-tip-keys="{Int(tool) + 1}"
          on.click={controls.choose(tool)}
        >
          <ToolIcon tool={tool}/>
          <span class="wordy">{tool.label}</span>
        </button>
      }
    </div>
    <button
      aria-label="Mirror"
      aria-pressed={controls.is_mirrored}
      data-tip="Mirror each stroke on the other half"
      data-tip-keys="M"
      on.click={controls.toggle_mirror()}
    >
      // It's named for its axis, and shows a left-and-right reflection.
      <Icon name={icons.flip_vertical_2}/>
    </button>
    <button
      aria-label="Flip"
      disabled={not controls.dials.can_flip}
      data-tip="Turn the design upside down"
      data-tip-keys="F"
      on.click={controls.send(:flip)}
    >
      <Icon name={icons.arrow_down_up}/>
      <span class="wordy">"Flip"</span>
    </button>
    <button
      aria-label="Undo"
      disabled={not controls.dials.can_undo}
      data-tip="Take back a stroke. What has melted stays melted"
      on.click={controls.send(:undo)}
    >
      <Icon name={icons.undo_2}/>
    </button>
  </div>
}

view ToolIcon(tool: Tool) {
  match tool {
    :knife => <Icon name={icons.slice}/>
    :punch => <Icon name={icons.circle_dot}/>
    :perforator => <Icon name={icons.ellipsis}/>
    :tape => <Icon name={icons.bandage}/>
  }
}

view Sheets() {
  <div class="group" role="group" aria-label="Sheets">
    <button
      aria-pressed={controls.dials.is_sketching}
      data-tip="Draw any picture, and the inventor will cut an element that prints it"
      on.click={if not controls.dials.is_sketching { controls.send(:begin(:drawing)) }}
    >
      <Icon name={icons.pencil}/>
      "Draw"
    </button>
    <menus.Menu>
      view label() { <Icon name={icons.notebook_pen}/>"New design" }
      for design in Design.all.sorted_by(design => design.is_picture()) {
        if design == :drawing or (design == :kept and not controls.dials.has_cuts) { continue }
        <menus.MenuItem on.click={controls.send(:begin(design))}>{design.title}</menus.MenuItem>
      }
    </menus.Menu>
    <button
      aria-label="Fresh foil"
      data-tip={
        if controls.dials.is_sketching {
          "Wipe the paper"
        } else {
          "The same cuts, on a sheet that hasn't melted"
        }
      }
      on.click={controls.send(:renew_foil)}
    >
      <Icon name={icons.sparkles}/>
      <span class="wordy">"Fresh foil"</span>
    </button>
    <button
      aria-pressed={controls.dials.is_touring}
      data-tip="Watch the inventor try her designs"
      on.click={controls.send(:set_touring(not controls.dials.is_touring))}
    >
      <Icon name={icons.play}/>
      "Watch"
    </button>
  </div>
}

view Layers() {
  <div class="group" role="group" aria-label="Layers">
    <button
      disabled={not controls.dials.can_print_again}
      data-tip="Cut and toast all the sheets for your drawing again"
      on.click={controls.send(:print_again)}
    >
      <Icon name={icons.layers}/>
      "Print again"
    </button>
    <label class="same-slice" data-tip="Leave the slice in, and print on top of what's there">
      <input
        type="checkbox"
        role="switch"
        checked={controls.dials.is_same_slice}
        on.change={controls.set_same_slice(checked)}
      />
      "Same slice"
    </label>
  </div>
}

view ToasterDials() {
  <div class="group" role="group" aria-label="Toaster">
    <label class="dial">
      <span>"Power " <b>"{controls.dials.watts} W"</b></span>
      <input
        type="range"
        aria-label="Power"
        min="100"
        max="2500"
        step="50"
        value={controls.dials.watts}
        on.input={controls.set_watts(value)}
      />
    </label>
    <label class="dial">
      <span>"Timer " <b>"{controls.dials.timer} s"</b></span>
      <input
        type="range"
        aria-label="Timer"
        min="2"
        max="30"
        value={controls.dials.timer}
        on.input={controls.set_timer(value)}
      />
    </label>
    <button
      class="primary lever"
      data-tip="Or click the toaster"
      data-tip-keys="T"
      disabled={not controls.dials.can_pull_lever}
      on.click={controls.send(:pull_lever)}
    >
      {lever_label(controls.dials.is_sketching, controls.dials.stage)}
    </button>
  </div>
}
