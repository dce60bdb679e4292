// Types and helpers for tests whose inputs are generated.

import pbox { Chance }

pub type Finite = F64 where it.is_finite()
pub type FewSteps = Int where 1 <= it <= 12
pub type Tenths = Int where 0 <= it <= 10

// Generated numbers are mostly small. Multiplying by an odd number spreads them over all 64 bits.
pub fn spread(bits: u64) -> u64 { bits *% 0x9e37_79b9_7f4a_7c15 }

// Returns any chance that's short of certainty, usually with all 18 places in use.
pub fn spread_chance(bits: u64) -> Chance { Chance.units(Int(spread(bits) % u64(Chance(1).units))) }
