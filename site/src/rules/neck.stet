// The neck cracks while the comet spins too fast, and its cracks never heal.

pub const safe_spin = 4_400_000

// The damage at which the neck parts.
pub const breaking_point = 120_000
pub type Damage = Int where 0 <= it <= breaking_point

// Even the wildest spin takes 1,500 ticks to break a sound neck, which leaves time to answer it.
const worst_strain = 80
const spin_per_strain = 100_000

// The damage that one tick at this spin does.
pub fn strain(spin: Int) -> Int {
  claim (result == 0) == (-safe_spin <= spin <= safe_spin)
  claim 0 <= result * 1500 <= breaking_point

  excess = max(spin.abs() - safe_spin, 0)
  min(excess.ceil_div(spin_per_strain), worst_strain)
}

pub proof fn slower_is_never_worse(slower: Int, faster: Int) {
  require slower.abs() <= faster.abs()
  claim strain(slower) <= strain(faster)
}

// How much of the neck is still whole, rounded up.
pub fn percent_sound(damage: Damage) -> Int {
  claim 0 <= result <= 100
  claim (result == 0) == (damage == breaking_point)
  claim result == 100 - damage * 100 / breaking_point

  ((breaking_point - damage) * 100).ceil_div(breaking_point)
}

pub fn share_cracked(damage: Damage) -> F64 { F64(damage) / F64(breaking_point) }

expect strain(-safe_spin - 1) == 1 and strain(safe_spin + 1_000_000) == 10
expect percent_sound(0) == 100 and percent_sound(30_000) == 75
