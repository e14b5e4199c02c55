// Opens the dam that the address names, or the workshop, so that links and the Back button work.
import browser
import locale
import router
import widgets/toasts
import ./checking { check_aside }
import ./choice { Choice, Chosen, Making }
import ./game
import ./link { Link }
import ./notice { fault_text }
import ./saved

const rounds_between_pauses = 10
const workshop_address: Href = "?workshop"

// What stands between the player and the dam that they've asked for. A share is from 0 to 1.
pub type Delay = freezing(share: F64) | checking

pub var delay: Delay? = none

// Until there's one, the game only has the first dam as a stand-in.
var opened: Link? = none

// Whether the page is on its way back to the player's game. That isn't opening a link, so it
// doesn't bring back a homemade dam that they've removed from the list.
var is_returning = false

pub live game_link = @opened else Link(game.choice)

type Request = nothing | unknown | workshop | dam(Link)

live requested = read_address()

// The workshop stays until a dam is ready to take its place.
pub var is_in_workshop = @requested == :workshop

fn read_address() -> Request {
  key = router.query("dam") else ""
  if key.is_empty() {
    return if router.query("workshop") is none { :nothing } else { :workshop }
  }

  :dam(Link(Choice.from_key(key) else return :unknown, router.query("name") else ""))
}

pub fn is_playing(choice: Choice) -> Bool { not @is_in_workshop and choice == game.choice }

pub fn go_to_workshop() {
  if @requested != :workshop { router.push(workshop_address) }
}

pub fn leave_workshop() {
  @is_returning = true
  router.push(way_back())
}

pub fn go_to(link: Link) {
  if @requested != :dam(link) { router.push(link.address()) }
}

// The player's game, or the first dam if their game is the one that can't be had.
fn way_back() -> Href {
  if @opened is some(link) { return link.address() }
  is_refused = @requested is :dam(link) and link.choice == saved.last_played.choice
  if is_refused { Link(:level(0)).address() } else { saved.last_played.address() }
}

// Returns to the player's game or the workshop, without the dam that's being made or checked.
pub fn cancel() {
  @is_returning = true
  address = if @is_in_workshop { workshop_address } else { way_back() }

  // Unless it has just been picked, the address may be the only way to its dam, so Back keeps it.
  if (@opened is not none or @is_in_workshop) and router.arrival == :pushed {
    router.return_to(address)
  } else {
    router.push(address)
  }
}

pub fn new_seed() -> u32 { u32(1 + Random.below(999_999)) }

pub fn todays_dam() -> Choice {
  :daily(locale.local_date(Clock.now()) else panic("the clock is outside the calendar"))
}

// Back and Forward may lead to a game that has been waiting, even in a page that the browser has
// kept alive since before the last one was loaded. Cancel goes back too, but to the game as it was.
task catch_up_after_back {
  window.on_pageshow(event => if event.persisted { game.catch_up() })

  // This has to hear of it before the router does, which ends `is_returning`.
  window.on_popstate(_ => if not @is_returning { game.catch_up() }, capture: true)
  await until false
}

task open_requested {
  restart on @requested

  @delay = none
  was_returning = replace(edit @is_returning, false)
  match @requested {
    :nothing => return_instead(saved.last_played.address())
    :unknown => turn_back("That link names no dam.")
    :workshop => {
      game.put_aside()
      @is_in_workshop = true
    }
    :dam(link) => await open(copy link, was_returning)
  }
}

fn open(take link: Link, was_returning: Bool) {
  if @opened?.choice != link.choice {
    chosen = await prepare(link.choice) catch fault {
      return turn_back("That link’s dam isn’t ready. {fault_text(fault)}")
    }

    @delay = none
    game.open(chosen)
  }

  if link.choice is :own(_) and not was_returning { saved.list_homemade(link, game.puzzle.par()) }
  @opened = link
  @is_in_workshop = false
}

fn turn_back(reason: Str) {
  complain(reason)
  return_instead(way_back())
}

// A link may be opened in a tab that's out of sight, where a toast would go unread. Such a tab has
// no frames.
action complain(reason: Text) {
  restart if running

  _ = await Window.next_frame()
  toasts.show(reason, kind: :error, duration: 15s)
}

fn return_instead(address: Href) {
  @is_returning = true
  router.replace(address)
}

fn prepare(take choice: Choice) -> Chosen {
  match choice.source() {
    :ready(chosen) => chosen
    :to_freeze(making) => await freeze(making)
    :to_check(design) => {
      @delay = :checking
      Chosen.homemade(await check_aside(design))
    }
  }
}

fn freeze(take start: Making) -> Chosen {
  var making = start
  loop {
    @delay = :freezing(making.progress())
    await sleep(1ms)
    for _ in 0..rounds_between_pauses {
      if making.work() is some(chosen) { return chosen }
    }
  }
}
