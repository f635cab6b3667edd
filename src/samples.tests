// What several modules' tests share.
import ./cases { Case }
import ./description { Description }
import ./items

pub const demo_source: [u8] = embed "../demo/stabcalc.json"
pub const loads_source: [u8] = embed "../demo/loads/stabcalc.json"
pub const header = "case,hold_t,hold_vcg,deck_t,deck_vcg,fuel_pct,ballast_pct\n"
pub const items_header = "load,kind,item,t,vcg,tank_no,pct\n"

pub fn demo() -> Description {
  description.parse(demo_source) catch e { panic("{e.message}") }
}

pub fn loads_demo() -> Description {
  description.parse(loads_source) catch e { panic("{e.message}") }
}

// The case in one row of a table that has `header`.
pub fn case_of(row: Str) -> Case {
  table = cases.parse("{header}{row}", demo()) catch e { panic("{e.message}") }
  table[0]
}

// The case whose one load, L, has these rows of a table that has `items_header`.
pub fn case_with(rows: Str) -> Case {
  table = {
    cases.parse("case,loads\nA,L", loads_demo(), items.parse("{items_header}{rows}", loads_demo()))
  } catch e {
    panic("{e.message}")
  }

  table[0]
}
