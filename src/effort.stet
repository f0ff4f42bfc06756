// What the search tries to keep low. It's counted in feet of running, so that a move can be weighed
// against a trip down the line. Each move takes about as long as running 2,000 ft.

pub const reversal = 2000
pub const coupling = 2000
pub const uncoupling = 2000
