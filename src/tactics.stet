// The styles of search that are tried for each purpose, in order. The first to find a way is used,
// so those that are cheap and find short plans come first.
import ./search { Style }

// For work that's probably easy. If it isn't, the caller has something else to try.
pub const quick: List<Style> = [:careful, :hasty]

// For taking the whole train to another town. It may have to be split, to be turned on the way.
pub const travel: List<Style> = [:careful, :hasty, :piecemeal, :curious]

// For closing a gap in the train's order. That says where to cut, so `piecemeal` is left out.
pub const sorting: List<Style> = [:careful, :hasty, :curious]

// For a car that the quick styles have just failed to move. Often the train is only too long.
pub const hard_car: List<Style> = [:piecemeal, :curious]

// For a car that would otherwise be left out, which is worth a much longer search.
pub const last_chance: List<Style> = [:piecemeal, :persistent]

// For asking whether the train could still get home. The moves aren't used, so it's kept cheap.
pub const way_home: List<Style> = [:careful, :piecemeal, :curious]

// For the stage that ends the day. If that fails, the work of all the others is lost.
pub const last_stage: List<Style> = [
  :careful,
  :hasty,
  :piecemeal,
  :curious,
  :persistent,
  :exhaustive,
]
