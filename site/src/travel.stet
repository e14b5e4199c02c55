// Opens the dam that the address names, or the workshop, so that links and the Back button work.
import browser
import router
import ./address
import ./choice { Choice }
import ./complaint
import ./game
import ./link { Link }
import ./notice { fault_text }
import ./preparing
import ./saved

// Until there's one, the game only has the first dam as a stand-in.
var opened: Link? = none

// Whether the page is on its way back to the player's game. That isn't opening a link, so it
// doesn't bring back a homemade dam that they've removed from the list.
var is_returning = false

pub live game_link = @opened else Link(game.choice)

// The workshop stays until a dam is ready to take its place.
pub var is_in_workshop = address.requested == :workshop

pub fn is_playing(choice: Choice) -> Bool { not @is_in_workshop and choice == game.choice }

pub fn go_to_workshop() {
  if address.requested != :workshop { router.push(address.of_workshop) }
}

pub fn leave_workshop() {
  @is_returning = true
  router.push(way_back())
}

pub fn go_to(link: Link) {
  if address.requested != :dam(link) { router.push(link.address()) }
}

// The player's game, or the first dam if their game is the one that can't be had.
fn way_back() -> Href {
  if @opened is some(link) { return link.address() }
  is_refused = address.requested is :dam(link) and link.choice == saved.last_played.choice
  if is_refused { Link(:level(0)).address() } else { saved.last_played.address() }
}

// Returns to the player's game or the workshop, without the dam that's being made or checked.
pub fn cancel() {
  @is_returning = true
  to = if @is_in_workshop { address.of_workshop } else { way_back() }

  // Unless it has just been picked, the address may be the only way to its dam, so Back keeps it.
  if (@opened is not none or @is_in_workshop) and router.arrival == :pushed {
    router.return_to(to)
  } else {
    router.push(to)
  }
}

// Back and Forward may lead to a game that has been waiting, even in a page that the browser has
// kept alive since before the last one was loaded. Cancel goes back too, but to the game as it was.
task catch_up_after_back {
  window.on_pageshow(event => if event.persisted { game.catch_up() })

  // This has to hear of it before the router does, which ends `is_returning`.
  window.on_popstate(_ => if not @is_returning { game.catch_up() }, capture: true)
  await until false
}

task open_requested {
  restart on address.requested

  preparing.end_delay()
  was_returning = replace(edit @is_returning, false)
  match address.requested {
    :nothing => return_instead(saved.last_played.address())
    :unknown => turn_back("That link names no dam.")
    :workshop => {
      game.put_aside()
      @is_in_workshop = true
    }
    :dam(link) => await open(copy link, was_returning)
  }
}

fn open(take link: Link, was_returning: Bool) {
  if @opened?.choice != link.choice {
    chosen = await preparing.prepare(link.choice) catch fault {
      return turn_back("That link’s dam isn’t ready. {fault_text(fault)}")
    }

    game.open(chosen)
  }

  if link.choice is :own(_) and not was_returning { saved.list_homemade(link, game.puzzle.par()) }
  @opened = link
  @is_in_workshop = false
}

fn turn_back(reason: Str) {
  complaint.show(reason)
  return_instead(way_back())
}

fn return_instead(to: Href) {
  @is_returning = true
  router.replace(to)
}
