// This file is only here to have the modules below proved. A generic function is proved for the
// types and closures that it's given, so their calls choose those. They also have the claims about
// every question that a lookup asks, and about the harm that a cache could do over several calls.
//
// The claims about panics and ending are there too, and not in a `must` line of the package,
// because that would have every user's build prove them again.

import ./proofs/budgeted_map
import ./proofs/plain_map
