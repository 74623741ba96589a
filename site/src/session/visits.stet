// The other rivers, which wait as the player left them.
part of session

// A river that the player has left, with the changes there that can still be undone.
data Left { game: Game, changes: Changes = Changes.new() }

// The game on a river and its changes, if the player has been there.
spec fn Session.on(self, river: River) -> Left? {
  if river == @game.river { Left { game: @game, changes: @changes } } else { @elsewhere.get(river) }
}

// No river's game has been dropped or swapped for another, and a player hasn't been forgotten.
pub spec fn Session.continues(self, earlier: Session) -> Bool {
  (@is_attended() or not earlier.is_attended()) and every river: River {
    if earlier.on(river) is some(was) { @on(river) is some(now) and now.game.continues(was.game) }
  }
}

// A visit leaves every river as it was, and with no stroke to end, all that it had to undo.
spec fn Session.has_visited(self, earlier: Session) -> Bool {
  every river: River {
    if earlier.on(river) is some(was) {
      @on(river) is some(now)
        and identical(now.game, was.game)
        and (earlier.stroke is not none or now.changes == was.changes)
    }
  }
}

fn Session.visit(edit self, river: River) {
  @end_stroke()
  @elsewhere[@game.river] = Left { game: @game, changes: @changes }
  found = @elsewhere.swap_remove(river) else Left { game: Game(river) }
  (@game, @changes, @shown_tide) = (found.game, found.changes, none)
}
