// What the page's address asks for.
import router
import ./choice { Choice }
import ./link { Link }

pub const of_workshop: Href = "?workshop"

pub type Request = nothing | unknown | workshop | dam(Link)

pub live requested = read_request()

fn read_request() -> Request {
  key = router.query("dam") else ""
  if key.is_empty() {
    return if router.query("workshop") is none { :nothing } else { :workshop }
  }

  :dam(Link(Choice.from_key(key) else return :unknown, router.query("name") else ""))
}
