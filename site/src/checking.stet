// Checks a homemade dam without holding up the page.
import worker
import ./rules/design { Design }
import ./search/verdict { Checked, check_design }

// If the worker's script can't be loaded, as when the connection has gone, the page does the work.
pub fn check_aside(take design: Design) -> Checked {
  await worker.run(() => check_design(design)) else check_design(design)
}
