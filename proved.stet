// Stet looks for this file's name. Without it, `stet add` would leave laws.stet out of a user's
// copy of the package, and they couldn't prove the laws for themselves.

// The same line in ringreplay.stet doesn't cover the laws, which it doesn't import.
must be proved

import ./laws
