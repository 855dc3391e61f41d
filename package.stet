stet 56 sha384:658c0ceddce032c2ec93ad0d6c2df790ca35b82e3f3ce2910de0543e517042ed50e513aa28f6096ac7d51be6bb79e9c1

// The sites that the page may load from or send to. It checks each address against this as it runs (stet doc NEEDS, Pages).
limits site
  may connect to self

  // The player sees only the counts. So the page can't read the pins or an unfinished picture, and
  // only moves.stet can make the moves that tell something about them.
  only site/src/game, site/src/tiebreak, site/src/pictures, site/src/progress may use site/src/lane.Lane.original_pins
  only site/src/game, site/src/tiebreak may use site/src/lane.Lane.roll
  only site/src/game may use site/src/tiebreak.stet
  only site/src/progress may use site/src/pictures.Puzzle.picture
  only site/src/moves, site/src/house/house may use site/src/game.Game.roll
  only site/src/moves may use site/src/game.Game.guess, site/src/game.Game.concede

  // A mark that went round Progress.mark wouldn't be mirrored.
  only site/src/game, site/src/mirror, site/src/progress, site/src/house/house may use site/src/game.Game.mark

ui site/
