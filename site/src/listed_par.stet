// The par of a dam in "Homemade".
import ./checking { check_aside }
import ./fact { Entry }
import ./rules/design { Design }
import ./rules/runs { is_loosened_by_added_words }

// The stored par may date from before words were added, so where they could lower it, it's found
// again.
pub helper todays_par(entry: Entry) {
  var found: Int? = none

  live design = Design.from_key(entry.dam)
  live is_in_doubt = @design is some(it) and is_loosened_by_added_words(it.grid())

  // It's none until the search has found it.
  pub live value: Int? = if @is_in_doubt { @found } else { entry.par }

  task recheck {
    run while @is_in_doubt

    @found = await search(@design else return)
  }
}

fn search(take design: Design) -> Int? {
  :ready(puzzle) = (await check_aside(design)).verdict else return none
  puzzle.par()
}
