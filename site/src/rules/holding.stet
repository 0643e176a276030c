// The player's village, and the last one that it replaced.
import ./first_village { first_village }
import ./grid { Cell }
import ./village { Village }

pub data Holding { village: Village, kept: Village? = none }

// The player can always start from the first village or an empty field, so those aren't kept.
fn is_worth_keeping(village: Village) -> Bool {
  claim result
    == (village != first_village and any cell: Cell { village.at(cell) is not :lawn | :kennel })

  village != first_village and village != Village(village.kennel)
}

pub fn Holding.replace(edit self, village: Village) {
  spec replaced = old @village
  spec is_kept = replaced != village and is_worth_keeping(replaced)
  claim @village == village
  claim @kept == (if is_kept { some(replaced) } else { old @kept })

  // The player's work is still open, or else it can be brought back.
  claim if is_worth_keeping(replaced) { @village == replaced or @to_bring_back() == replaced }

  if village == @village { return }
  if is_worth_keeping(@village) { @kept = @village }
  @village = village
}

// Returns none if nothing is kept, or if bringing it back would change nothing.
pub fn Holding.to_bring_back(self) -> Village? {
  if @kept == @village { none } else { @kept }
}
