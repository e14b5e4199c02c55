// The browser's Back and Forward.
import browser
import router
import ./address
import ./game

// They may lead to a game that has been waiting, even in a page that the browser has kept alive
// since before the last one was loaded.
task catch_up {
  window.on_pageshow(event => if event.persisted { game.catch_up() })

  // This has to hear of it before the router does, which ends `step_back`.
  window.on_popstate(_ => if not step_back.running { game.catch_up() }, capture: true)
  await until false
}

// The page's own step back, which finds the game as this tab left it. The browser reports it just
// as it does the player's, so this runs until the address has changed.
pub action step_back(to: Href) {
  restart if running

  from = copy address.requested
  router.return_to(to)
  await until address.requested != from
}
