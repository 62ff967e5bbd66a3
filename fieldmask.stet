// Trims nested binary listings down to the fields that a caller asks for.

pub module

import ./src/format

pub type Damaged = format.Damaged
pub type Damage = format.Damage
