// The corner of the page that has the choice of river, the logbook and the help.
import icons { Icon }
import widgets/dialog { Dialog }
import widgets/shortcuts
import ../rules/rivers { River }
import ../session { Command }
import ./controls
import ./keys
import ./logbook_view { Logbook }
import ./readout { Readout }

type Sheet = logbook | help

// While a select has the focus, it keeps the letter keys from the shortcuts.
fn visit(river: River) {
  controls.send(:visit(river))
  Window.focus("map")
}

pub view Menu(readout: Readout) {
  var open_sheet: Sheet? = none

  fn close() {
    @open_sheet = none
    controls.pick(none)
  }

  fn choose(command: Command) {
    controls.send(command)
    close()
  }

  <div class="menu panel">
    // A key can open the list with no click or input for the page to hear. Tab only passes through.
    <select
      aria-label="River"
      value={readout.river}
      on.keydown={if event.key != "Tab" { controls.send(:attend) }}
      on.change={visit(value)}
    >
      for river in River.all {
        <option value={river.name}>"The {river.title}"</option>
      }
    </select>
    <button
      class="ghost icon"
      aria-label="Logbook"
      data-tip="Logbook"
      on.click={@open_sheet = :logbook}
    >
      <Icon name={icons.book_open}/>
    </button>
    <button
      class="ghost icon"
      aria-label="How to play"
      data-tip="How to play"
      on.click={@open_sheet = :help}
    >
      <Icon name={icons.info}/>
    </button>
    if readout.is_showing {
      <div class="show-all">
        <button class="small" on.click={controls.send(:show_all)}>"Show all tides"</button>
      </div>
    }
  </div>
  if @open_sheet is some(sheet) {
    title = if sheet is :help { "Making a bore" } else { "Tides on the {readout.river.title}" }
    // A dialog's clicks don't bubble up to the page.
    <Dialog aria-label={title} on.close={close()} on.click={controls.note_click(event)}>
      // The help is taller than a phone, and would otherwise open at its foot, where Close is.
      <h2 tabindex="-1" autofocus={sheet is :help}>{title}</h2>
      if sheet is :help {
        <Help/>
      } else {
        <Logbook rows={readout.logbook} chosen={readout.picked} on.choose={choose(value)}/>
      }
      <footer><button on.click={close()}>"Close"</button></footer>
    </Dialog>
  }
}

view Help() {
  <p>
    "When a rising tide crowds into a shallow, narrowing river, its top catches up with its foot, "
    "and it becomes one wave. Surfers stay up for as long as that's steep, white and moving "
    "upriver. Try to carry all six to the finish."
  </p>
  <p>
    "A smooth funnel feeds the wave. Pools, creeks, deep holes and sharp bends starve it. "
    "Drag to cut a channel or raise a bank, and tap for a shoal. "
    "Shift or the right button swaps Dredge and Dump. Scroll or pinch to zoom."
  </p>
  <p>
    <b>"Restore"</b> " puts the ground inside its pink ring back as nature left it, at a tap or "
    "along a drag. What it lowers goes into the barge, and what it fills comes out of it. So it "
    "can't fill while the barge is empty, or lower while it's full."
  </p>
  <p>
    "Each ride has an ending. " <b>"No ride"</b> " means that the surfer never got up, and "
    <b>"Finished"</b> " that they reached the line. " <b>"Hit the bank"</b>
    " is a fall beside land or shallows, and its track ends in a cross. Any other is "
    <b>"Wave faded"</b> "."
  </p>
  <p>
    "The same ground always gives the same tide. Pick one in the logbook to see its rides. "
    <b>"Show on map"</b> " draws its tracks as a guide to dig by, with the newest tide's dashed. "
    <b>"Use this ground"</b> " puts the river back as it was for that tide, and empties the barge. "
    "You can undo that."
  </p>
  <shortcuts.Sheet commands={keys.commands}/>
}
