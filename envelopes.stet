// Checks nested headers and trailers in a stream of records against their declared counts, sums and
// sequence numbers, and writes correct trailers for outgoing data.

pub module

import ./amount

pub type Amount = amount.Amount
