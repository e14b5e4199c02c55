stet 56 sha384:658c0ceddce032c2ec93ad0d6c2df790ca35b82e3f3ce2910de0543e517042ed50e513aa28f6096ac7d51be6bb79e9c1

// The sites that the page may load from or send to. It checks each address against this as it runs (stet doc NEEDS, Pages).
limits site
  may connect to self
  // The claims in app.stet don't see a constant, which could otherwise hold a dam's answer.
  only site/src/play may use site/src/rules/puzzle.Puzzle.answer, site/src/search/advice.advise
  only site/src/game may use site/src/play.Play.hint, site/src/play.Play.reveal_safe_order
  only site/src/search/ may use site/src/search/solver.solve
  only site/src/checking may use site/src/search/verdict.check_design

ui site/
