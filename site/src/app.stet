// The page. It steps the game as time passes, and draws it on each frame.
import browser
import gpu
import graphics
import page
import widgets/tooltips { Tooltips }
import ./page/controls
import ./page/keys
import ./page/menu { Menu }
import ./page/readout { Readout }
import ./page/rides { Rides }
import ./page/side_view { SideView }
import ./page/toolbar { Toolbar }
import ./rules/estuary { Estuary, Phase }
import ./rules/game { Game }
import ./rules/mud
import ./rules/water { Water }
import ./scene/cursor { Cursor }
import ./scene/scene { Scene }
import ./session { Session }

// Nothing goes around the rules' claims by making the water afresh, or by moving it between steps
// once a tide has begun.
claim never uses Estuary.new except [Game.new]
claim never uses Water.new except [Estuary.new]
claim never uses Water.trade_with_sea except [Estuary.new, Estuary.let_sea_in, Estuary.step]

// The pointer passes through most of these to the canvas, so that it can zoom and pinch there. It's
// the session that keeps a tool from starting under one.
const panel_selectors: List<Text> = [".heading", ".menu", ".rides", ".toolbar", ".side-view"]

var screen: HTMLCanvasElement? = none
var has_gpu: Bool? = none
var gpus_lost = 0
var shown = Readout {}

// A browser may take its GPU away, as after a long sleep, and then have none for a while.
task find_gpu {
  loop {
    @has_gpu = await gpu.start()
    if @has_gpu == true {
      await gpu.lost()
      @gpus_lost += 1
      @has_gpu = none
    }

    await sleep(2s)
  }
}

// The session outlasts the GPU, so the player's work isn't lost with it.
task play {
  run while @screen is some(canvas)

  var playing = Session(:sabrina)
  loop {
    last_frame = await Window.next_frame()
    if @has_gpu == true {
      await play_until_gpu_is_lost(edit playing, canvas, last_frame)
    } else {
      // Strokes that were made on a blank canvas shouldn't land when the picture comes back.
      for command in controls.take_commands() { playing.miss(command) }
    }
  }
}

fn play_until_gpu_is_lost(edit playing: Session, canvas: HTMLCanvasElement, start: F64) {
  claim playing.continues(old playing)

  lost_before = @gpus_lost
  var picture = Scene(playing.game), last_frame = start, seconds = 0.0
  while @gpus_lost == lost_before {
    show_frame(edit playing, edit picture, canvas, seconds)
    now = await Window.next_frame()

    // A hidden tab gets no frames, so the gap is limited.
    seconds = min((now - last_frame) / 1000, 0.25)
    last_frame = now
  }
}

fn show_frame(edit playing: Session, edit picture: Scene, canvas: HTMLCanvasElement, seconds: F64) {
  claim playing.continues(old playing)

  graphics.resize_to_display(canvas, 2_600_000)
  playing.resize(F64(canvas.client_width), F64(canvas.client_height))
  if page.rect(".clearing") is some(gap) { playing.fit_between(gap.y, gap.y + gap.height) }
  playing.place_panels(panel_selectors.filter_map(selector => page.rect(selector)))
  for command in controls.take_commands() { playing.obey(command, controls.settings) }
  river_seconds = playing.advance(seconds, controls.settings)

  if picture.river != playing.game.river { picture = Scene(playing.game) }

  // A pause stops the birds and the spray too.
  picture.update(
    playing.game,
    playing.shown_entry(),
    if river_seconds > 0 { seconds } else { 0.0 },
    river_seconds,
    playing.steps_due,
  )
  picture.draw(canvas, playing.camera, ring(playing))

  // A tide leaves the barge empty, so there's nothing to dump.
  if playing.game.estuary.phase is :ebb and controls.tool is :dump { controls.choose(:dredge) }
  @shown = Readout.of(playing, controls.tool, controls.picked_tide)
}

fn ring(playing: Session) -> Cursor? {
  load = F32(playing.game.estuary.mud.barge) / F32(mud.barge_liters)
  color = cursor.color_of(playing.held_tool() else controls.tool)
  Cursor { at: (try playing.aim()).to_f32(), radius: F32(controls.settings.reach), load, color }
}

table phase_name(phase: Phase) -> Str {
  :low_water => "low water"
  :flood     => "flood"
  :ebb       => "ebb"
}

view Page() {
  // Presses, clicks and inputs bubble up, so a control needn't say for itself that it was touched.
  <main
    class="dark"
    on.keydown={keys.press(event)}
    on.pointerdown={controls.note_press(event)}
    on.pointerup={controls.note_release(event)}
  >
    <canvas
      id="map"
      tabindex="-1"
      role="img"
      aria-label="An estuary, seen from above. At low water, drag to dredge, dump or restore."
      on.mount={@screen = element}
      on.pointerdown={controls.press(event)}
      on.pointermove={controls.hear(:move, event)}
      on.pointerup={controls.hear(:lift, event)}
      on.pointercancel={controls.hear(:lift, event)}
      on.pointerleave={controls.hear(:leave, event)}
      on.wheel={controls.turn_wheel(event)}
      on.contextmenu={event.prevent_default()}
    ></canvas>
    <div
      class="hud"
      role="presentation"
      on.click={
        controls.send(:attend)
        controls.note_click(event)
      }
      on.input={controls.send(:attend)}
    >
      <header class="heading panel">
        <h1>"Ride the Tidal Bore"</h1>
        <span class="phase">"Tide {@shown.tide_number}, {phase_name(@shown.phase)}"</span>
        <p role="status">
          if @has_gpu == false { "This page needs WebGPU." } else { {@shown.status} }
        </p>
      </header>
      <div class="clearing"></div>
      if @has_gpu == true {
        <Menu readout={@shown}/>
        <Rides rides={@shown.rides}/>
        <Toolbar readout={@shown}/>
        <SideView along={@shown.soundings} tally={@shown.tally}/>
      }
    </div>
    <Tooltips/>
  </main>
}
