// The heading, with the caption under it and the meters beside it.
import ./designs { Design }
import ./readings { Readings }
import ./world { World }

var shown = Readings {}
var caption = ""

pub fn read(world: World) {
  (@shown, @caption) = (readings.of(world.element), readings.caption(world))
}

pub view Heading() {
  <header class="top">
    <hgroup>
      <h1>"Draw Your Own Toaster"</h1>
      <p class="caption"><span>{@caption}</span></p>

      // The designs' captions are the longest. These copies keep room for them in any font, so that
      // the foil doesn't move under a stroke.
      for design in Design.all { <p class="caption-room">{design.caption()}</p> }
    </hgroup>
    <dl class="meters">
      <Meter label="Voltage" figure="{@shown.volts.to_fixed(0)} V"/>
      <Meter label="Current" figure="{@shown.amps.to_fixed(1)} A"/>
      <Meter label="Hottest" figure="{@shown.degrees.to_fixed(0)} °C"/>
    </dl>
    <dl class="meters ledger">
      <Meter label="Charge in" figure={coulombs(@shown.ledger.entered)}/>
      <Meter label="Out" figure={coulombs(@shown.ledger.left)}/>
      <Meter label="Stored" figure={coulombs(@shown.ledger.stored)}/>
    </dl>
  </header>
}

view Meter(label: Str, figure: Str) {
  <div>
    <dt>{label}</dt>
    <dd>{figure}</dd>
  </div>
}

fn coulombs(tenths: Int) -> Text { "{(F64(tenths) / 10).to_fixed(1)} C" }
