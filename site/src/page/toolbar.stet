// The bar along the bottom, which has the tools at low water and the tide's controls otherwise.
import icons { Icon }
import ../rules/mud
import ./controls
import ./readout { Readout }

pub view Toolbar(readout: Readout) {
  <div class="toolbar panel">
    if readout.phase is :low_water {
      <Tools/>
      <Barge liters={readout.barge_liters}/>
      <Amends can_undo={readout.can_undo}/>
      <button
        class="primary"
        disabled={readout.barge_liters > 0}
        on.click={controls.send(:let_sea_in)}
      >
        <Icon name={icons.waves}/>
        "Let the sea in"
      </button>
    } else {
      <TideButtons is_paused={readout.is_paused} hurries={readout.hurries}/>
    }
  </div>
}

view Tools() {
  <div class="segmented tools" role="group" aria-label="Tool">
    <button aria-pressed={controls.tool is :dredge} on.click={controls.choose(:dredge)}>
      <Icon name={icons.shovel}/>
      "Dredge"
    </button>
    <button aria-pressed={controls.tool is :dump} on.click={controls.choose(:dump)}>
      <Icon name={icons.mountain}/>
      "Dump"
    </button>
    <button
      class="restore"
      aria-pressed={controls.tool is :restore}
      on.click={controls.choose(:restore)}
    >
      <Icon name={icons.sprout}/>
      "Restore"
    </button>
  </div>
  <label class="gauge">
    "Reach"
    <input
      type="range"
      min="25"
      max="110"
      value={controls.settings.reach}
      on.input={controls.set_reach(value)}
    />
  </label>
}

// The load is rounded up, so that a barge that's holding up the tide never reads as empty.
view Barge(liters: Int) {
  <div class="gauge barge">
    <span>"Barge: {liters.ceil_div(1000).with_commas()} m³"</span>
    <div class="bar"><div style.width="{liters.ceil_div(mud.barge_liters / 100)}%"></div></div>
  </div>
}

view Amends(can_undo: Bool) {
  <div>
    <button
      class="ghost icon"
      aria-label="Undo"
      data-tip="Undo"
      disabled={not can_undo}
      on.click={controls.send(:undo)}
    >
      <Icon name={icons.undo_2}/>
    </button>
    <button
      class="ghost icon"
      aria-label="Put all the mud back"
      data-tip="Put all the mud back"
      on.click={controls.send(:put_all_back)}
    >
      <Icon name={icons.eraser}/>
    </button>
  </div>
}

view TideButtons(is_paused: Bool, hurries: Bool) {
  <button class="ghost" aria-pressed={is_paused} on.click={controls.send(:toggle_pause)}>
    <Icon name={icons.pause}/>
    "Pause"
  </button>
  <button class="ghost" aria-pressed={hurries} on.click={controls.send(:toggle_hurry)}>
    <Icon name={icons.fast_forward}/>
    "Hurry"
  </button>
  <button
    class="ghost"
    aria-pressed={controls.settings.follows}
    on.click={controls.toggle_follow()}
  >
    <Icon name={icons.video}/>
    "Follow"
  </button>
}
