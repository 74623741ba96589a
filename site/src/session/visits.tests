import vectors { vec2 }
import ../player { Player }

const field = vec2(2000.0, 200.0)

test "a river waits as it was left, and its mud can't be carried to another" {
  var player = Player()
  player.swipe(:dredge, field, vec2(2200, 200))
  loaded = player.ground()
  player.send([:visit(:braids)])
  player.session.game.revert_to(loaded)
  expect player.session.game.river is :braids and player.ground().barge == 0
  player.send([:visit(:sabrina)])
  expect player.ground() == loaded
}

test "each river keeps its own changes to undo, with a stroke that a visit cut short" {
  var player = Player()
  player.tap(:dredge, field)
  loaded = player.ground()
  player.send([:press(:dredge)])
  player.frame()
  player.send([:visit(:serpent)])
  expect not player.session.can_undo()

  player.tap(:dredge, field)
  player.send([:visit(:sabrina), :visit(:sabrina), :undo])
  expect player.ground() == loaded
  player.send([:undo])
  expect player.is_untouched()

  player.send([:visit(:serpent)])
  expect player.session.can_undo()
}
