stet 56 sha384:658c0ceddce032c2ec93ad0d6c2df790ca35b82e3f3ce2910de0543e517042ed50e513aa28f6096ac7d51be6bb79e9c1

// The sites that the page may load from or send to. It checks each address against this as it runs (stet doc NEEDS, Pages).
limits site
  may connect to self

  // The page gets a picture only from Game.front, and thread only through the player's windows.
  only site/src/game may use site/src/samplers.Sampler.picture
  only site/src/play may use site/src/samplers.Sampler.evidence

  // It gets the animal's name only from Game.caption, and can't turn a copy of a game to peek.
  only site/src/game may use site/src/samplers.Sampler.caption
  only site/src/album may use site/src/samplers.Sampler.saved_name
  only site/src/play may use site/src/game.Game.turn

ui site/
