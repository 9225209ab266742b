// Flags the intermodulation products that a receiver's own front end makes on its channel.

pub module

import ./mixing

pub type Hertz = mixing.Hertz
