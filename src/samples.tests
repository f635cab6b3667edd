// What several modules' tests share.
import ./description { Description }

pub const demo_source: [u8] = embed "../demo/stabcalc.json"
pub const header = "case,hold_t,hold_vcg,deck_t,deck_vcg,fuel_pct,ballast_pct\n"

pub fn demo() -> Description {
  description.parse(demo_source) catch e { panic("{e.message}") }
}
