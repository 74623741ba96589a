// Turns what the player does, and the time that passes, into moves of the game and the camera.
// Each subject has a part of its own in session/.
import page { Rect }
import vectors { Vec2 }
import extra/gestures { Motion }
import ./rules/changes { Changes }
import ./rules/flow
import ./rules/game { Game }
import ./rules/grid { Cell, Place }
import ./rules/logbook { Entry }
import ./rules/mud { Mud }
import ./rules/rivers { River }
import ./rules/tools { Sweep, Tool }
import ./scene/camera { Camera }

part session/old_tides, session/pace, session/strokes, session/undo, session/visits, session/window

// A point is in the window's pixels. A `pinch` begins when its second finger lands, and whatever
// its fingers then do is a `move_map`, as is a turn of the wheel or a drag of one pointer.
// `attend` only says that someone is playing.
pub type Command =
  | point(Vec2<F64>)
  | press(Tool)
  | lift
  | leave
  | pinch
  | move_map(Motion)
  | attend
  | let_sea_in
  | toggle_pause
  | toggle_hurry
  | undo
  | put_all_back
  | use_ground(tide_number: Int)
  | show(tide_number: Int)
  | show_all
  | visit(River)

pub spec fn Command.ends_stroke(self) -> Bool { self is :lift | :pinch }

// `reach` is the radius of the tool's ring, in meters.
pub data Settings { reach: F64 = 45.0, follows: Bool = true }

// `steps_due` is the fraction of a step that has passed since the last one. `elsewhere` has the
// games on the other rivers, which wait as they were left. `panels` are the parts of the window
// where the map is covered. `shown_tide` is a logged one that the player has asked to see.
pub type Session {
  pub readonly game: Game,
  pub readonly camera: Camera = Camera.new(),
  pub readonly steps_due: F64 = 0.0,
  pub readonly is_paused: Bool = false,
  pub readonly hurries: Bool = false,
  pub readonly shown_tide: Int? = none,
  pointer: Vec2<F64>? = none,
  panels: List<Rect> = [],
  stroke: Stroke? = none,
  changes: Changes = Changes.new(),
  elsewhere: Map<River, Left> = Map(),
  unattended_for: F64? = 0.0,
}
  // A tool is only held at low water, by someone who's known to be playing.
  claim if @stroke is some(stroke) {
    @game.estuary.phase is :low_water
      and @unattended_for is none
      and stroke.before.natural == @game.estuary.mud.natural
  }
  // However long Restore is held, no cell gets further from its natural height, or passes it.
  claim if @stroke is some(stroke) and stroke.tool is :restore {
    @game.estuary.mud.is_restored_from(stroke.before)
  }
  claim @changes.lead_to(@stroke?.before else @game.estuary.mud)
  claim every river, left in @elsewhere {
    left.game.river == river and left.changes.lead_to(left.game.estuary.mud)
  }
  claim every pub method { @continues(old self) }
  // The map holds still under a stroke, so a tool only goes where the pointer takes it.
  claim every pub method {
    old @stroke is none or @stroke is none or identical(@camera, old @camera)
  }
  // A stroke never begins on a panel.
  claim every pub method {
    old @stroke is not none or @stroke is none or not old @is_over_panel()
  }
  // Only a command changes Pause or Hurry.
  claim every pub method except [obey, miss] {
    @is_paused == old @is_paused and @hurries == old @hurries
  }
  // A paused tide stands still, and has no step left over to take.
  claim every pub method {
    if old @is_paused and old @game.estuary.phase is not :low_water {
      @game.river != old @game.river or identical(@game, old @game)
    }
  }
  claim not @steps_due >= 1
  // A tide is only shown at low water on its own river, and only a command changes which.
  claim if @shown_tide is some(number) {
    @game.estuary.phase is :low_water
      and @unattended_for is none
      and 1 <= number <= @game.entries.size
  }
  claim every pub method except [obey] { @shown_tide == old @shown_tide }
  // Once someone has played, only a command can bring a tide.
  claim every pub method except [obey] {
    if old @is_attended() and old @game.estuary.phase is not :flood {
      @game.estuary.phase is not :flood
    }
  }

pub fn Session.new(river: River) -> Session { Session { game: Game(river) } }

// A command that comes while there's no picture is only noticed.
pub fn Session.miss(edit self, command: Command) {
  claim @has_noticed(old self, command)
  claim @keeps_pace_of(old self, command)

  // It may have been the end of a stroke, so no tool is left working.
  claim identical(@game, old @game) and @stroke is none

  @notice(command)
  @end_stroke()
}

pub fn Session.obey(edit self, command: Command, settings: Settings) {
  // What each command does. Each rule is spelled out in session/, beside the code that keeps it.
  claim match command {
    :point(_) | :lift => @has_restored(old self, settings.reach)
    :press(tool) => @has_pressed(tool)
    :pinch => @has_pinched(old self)
    :let_sea_in => @has_let_sea_in(old self)
    :undo => @has_undone(old self)
    :use_ground(number) => @has_used_ground(old self, number)
    :show(_) | :show_all => identical(@game, old @game)
    :visit(_) => @has_visited(old self)
    else => true
  }

  claim if command.ends_stroke() { @stroke is none }

  // Which commands may change each thing.
  claim @has_noticed(old self, command)
  claim @follows_pointer(old self, command)
  claim @keeps_stroke_of(old self, command)
  claim @keeps_mud_of(old self, command)
  claim @keeps_shown_tide_of(old self, command)
  claim if command is not :let_sea_in { @keeps_pace_of(old self, command) }
  claim command is :let_sea_in | :visit(_) or @game.estuary.phase == old @game.estuary.phase

  @notice(command)
  match command {
    :point(pixel) => @point(pixel, settings)
    :press(tool) => @press(tool)
    :lift => @lift(settings)
    :leave => @pointer = none
    :pinch => @pinch(settings)
    :move_map(motion) => @move_map(motion)
    :attend | :toggle_pause | :toggle_hurry => {}
    :let_sea_in => @let_sea_in()
    :undo => @undo()
    :put_all_back => @revert_to(Mud(@game.estuary.mud.natural))
    :use_ground(number) => @use_ground(number)
    :show(number) => @show(number)
    :show_all => @shown_tide = none
    :visit(river) => @visit(river)
  }
}

// Returns how many of the river's seconds have passed.
pub fn Session.advance(edit self, seconds: F64, settings: Settings) -> F64 {
  // Once someone has played, time alone never brings a tide.
  claim @is_attended() == old @is_attended()
  claim if @is_attended() and old @game.estuary.phase is :low_water {
    @game.estuary.phase is :low_water
  }

  // Nor does it move any mud, unless a tool is held, or take away anything to undo.
  claim old @stroke is not none or identical(@game.estuary.mud, old @game.estuary.mud)
  claim @changes == old @changes and identical(@elsewhere, old @elsewhere)
  claim @has_restored(old self, settings.reach)

  @work(seconds, settings)
  @wait_for_player(seconds)

  steps = seconds * steps_per_second * @pace()
  @steps_due += steps
  while @steps_due >= 1 {
    // Without these, the proofs take a long search.
    invariant @game.continues(old @game)
    invariant @has_restored(old self, settings.reach)
    invariant if @is_attended() and old @game.estuary.phase is :low_water {
      @game.estuary.phase is :low_water
    }

    invariant if @is_paused and old @game.estuary.phase is not :low_water {
      identical(@game, old @game) and not @steps_due >= 1
    }

    @game.step()
    @steps_due -= 1
  }

  if @stroke is none { @steer_camera(seconds, settings) }
  steps * flow.step_seconds
}
