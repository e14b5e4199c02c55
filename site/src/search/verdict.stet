// Whether a homemade dam can be played. The solver proposes an order, and the real rules decide.
import ../rules/dam { Dam }
import ../rules/design { Design }
import ../rules/grid { Grid }
import ../rules/puzzle { Puzzle }
import ../rules/runs { Run, all_runs, is_crossword }
import ./solver { solve }

// The search counts positions and not seconds, so it gives up at the same point on every machine.
// With a lower limit, some links that have been sent would no longer open.
const patience = 20_000

pub type Fault = not_words(List<Run>) | wet_village | wet_valley | no_safe_order | too_tangled
pub type Verdict = unready(Fault) | ready(Puzzle)

// The first of the faults that can be seen without a search.
pub fn plain_fault(design: Design) -> Fault? {
  spec dam = Dam.of(design.grid())
  claim (result is :not_words(_)) == not is_crossword(design.grid())
  claim (result == :wet_village) == (dam is some(it) and it.has_wet(:village))
  claim (result == :wet_valley)
    == (dam is some(it) and it.has_wet(:valley) and not it.has_wet(:village))
  claim (result is none)
    == (dam is some(it) and not it.has_wet(:valley) and not it.has_wet(:village))

  grid = design.grid()
  match Dam.of(grid)?.outcome() else return :not_words(unlisted_runs(grid)) {
    :flooded => :wet_village
    :drained => :wet_valley
    :holding => none
  }
}

fn unlisted_runs(grid: Grid) -> List<Run> { all_runs(grid).filter(run => not run.is_allowed()) }

// A design and the verdict on it. Other files can't build one, so they can't pass off one design's
// verdict as another's.
pub type Checked { pub readonly design: Design, pub readonly verdict: Verdict }
  // A puzzle has a verified safe order, and this one is for just these squares.
  claim if @verdict is :ready(puzzle) { puzzle.dam.grid == @design.grid() }

// This can take a second or so.
pub fn check_design(design: Design) -> Checked {
  claim result.design == design
  claim if plain_fault(design) is some(fault) { result.verdict == :unready(fault) }

  if plain_fault(design) is some(fault) { return Checked { design, verdict: :unready(fault) } }
  dam = Dam.of(design.grid()) else panic("its runs have been found to be words")
  verdict: Verdict = match solve(dam, patience) {
    :found(order) if Puzzle.verify(dam, order) is some(puzzle) => :ready(puzzle)
    :impossible => :unready(:no_safe_order)
    :found(_) | :gave_up => :unready(:too_tangled)
  }

  Checked { design, verdict }
}

// What can be said of a design without a new search. An answer about any other design is ignored.
pub fn verdict_so_far(design: Design, searched: Checked?) -> Verdict? {
  claim if result is some(:ready(puzzle)) { puzzle.dam.grid == design.grid() }
  claim if plain_fault(design) is some(fault) { result == some(:unready(fault)) }
  claim if plain_fault(design) is none and searched?.design != design { result is none }

  if plain_fault(design) is some(fault) { return :unready(fault) }
  checked = try searched
  if checked.design == design { copy checked.verdict } else { none }
}
