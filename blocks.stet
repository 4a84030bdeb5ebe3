// Saturating fixed-point function blocks for a controller's scan cycle.

pub module

must be proved
must not panic
must terminate

import ./src/fixed

pub type Fixed = fixed.Fixed
