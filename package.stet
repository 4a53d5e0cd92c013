stet 56 sha384:658c0ceddce032c2ec93ad0d6c2df790ca35b82e3f3ce2910de0543e517042ed50e513aa28f6096ac7d51be6bb79e9c1

// The sites that the page may load from or send to. It checks each address against this as it runs (stet doc NEEDS, Pages).
limits site
  may connect to self

  // The miners may not ask the geology what's in the rock, or make a mine of their own to try cuts in.
  only site/src/world, site/src/picture/ may use site/src/geology.stet
  only site/src/world may use site/src/rules/mine.stet
  only site/src/app, site/src/page/, site/src/picture/, site/src/world may use site/src/picture/

  // A world has its geology in it, so the code that makes the visitor's stakes may not have one.
  only site/src/app, site/src/page/ledger, site/src/picture/, site/src/world may use site/src/world.stet

  // Hidden rock may be drawn and totaled. But the code that does so can't reach the view or the pace,
  // and the frame loop, which sets those, gets nothing back from it.
  only site/src/picture/ may use site/src/world.World.hidden_geology
  only site/src/page/ledger may use site/src/world.Figures.tonnes_in_ground
  only site/src/picture/, site/src/world may use site/src/picture/ except site/src/picture/picture.draw, site/src/picture/picture.Fade.move_toward, site/src/picture/cave_in.CaveIn.new, site/src/picture/cave_in.CaveIn.follow
  only site/src/app, site/src/page/controls may use site/src/page/stage.stet
  only site/src/app may use site/src/page/controls.stet

  // Neither the miners nor the code that makes their stakes can work out a trial.
  only site/src/app may use site/src/trial.stet
  only site/src/trial may use site/src/pillars.stet, site/src/rules/fall.stet

ui site/
