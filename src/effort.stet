// What the search tries to keep low. It's counted in feet of running, so that a move can be weighed
// against a trip down the line. Each move takes about as long as running 2,000 ft.

pub const reversal = 2000
pub const coupling = 2000
pub const uncoupling = 2000

// Going from one town to the next counts for at least this much, however short the road is.
pub const crossing = 8000

// Tracks count as one station if the engine can get between them with this much effort.
pub const station = 8000

// Two cars that are coupled but going to different places usually cost about this much more.
pub const extra_cut = 6000
