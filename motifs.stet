// Grows a melody from a short motif.

pub module

import ./scale

pub type Pitch = scale.Pitch
pub type Scale = scale.Scale
