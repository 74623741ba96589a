// Lets a test take up a game that it has built by itself. The session's own tests are in session/.
pub fn resume(game: Game) -> Session { Session { game } }
