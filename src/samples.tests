// What several modules' tests share.
import ./cases { Case }
import ./description { Description }
import ./items
import ./listener { Patience }
import ./pattern { Pattern }
import ./printout
import ./reply { Line }
import ./session { Session }
import ./steps

pub const demo_source: [u8] = embed "../demo/stabcalc.json"
pub const loads_source: [u8] = embed "../demo/loads/stabcalc.json"
pub const header = "case,hold_t,hold_vcg,deck_t,deck_vcg,fuel_pct,ballast_pct\n"
pub const items_header = "load,kind,item,t,vcg,tank_no,pct\n"
pub const main_menu = "4 COMPUTE 5 CLEAR 9 EXIT\nCHOICE? "

pub fn demo() -> Description {
  description.parse(demo_source) catch e { panic("{e.message}") }
}

pub fn loads_demo() -> Description {
  description.parse(loads_source) catch e { panic("{e.message}") }
}

// The demo with a banner, and with this complaint in place of its own.
pub fn with_banner(complaint: Str) -> Description {
  banner = [`*** STABCALC {} ***`, `*** {:text} COPY`].map(line => Pattern.parse(line))
  Description { ..demo(), complaints: description.parse_complaint(complaint), banner }
}

// The case in one row of a table that has `header`.
pub fn case_of(row: Str) -> Case {
  table = cases.parse("{header}{row}", demo()) catch e { panic("{e.message}") }
  table[0]
}

// The case whose one load, L, has these rows of a table that has `items_header`.
pub fn case_with(rows: Str) -> Case {
  table = {
    cases.parse("case,loads\nA,L", loads_demo(), items.parse("{items_header}{rows}", loads_demo()))
  } catch e {
    panic("{e.message}")
  }

  table[0]
}

pub fn new_session(described: Description = demo(), timeout: Duration = 2s) -> Session {
  Session.new(described, Patience { timeout })
}

// A session whose calculator has just been started.
pub fn at_main_menu(described: Description = demo()) -> Session {
  var talk = new_session(described, 30s)
  talk.restart()
  _ = steps.follow(edit talk, demo().start)
  talk
}

// The lines of a reply to the last of the answers in `typed`.
pub fn lines_of(output: Str, typed: [Text] = []) -> List<Line> {
  reply.mark_echoes(printout.read(output), typed)
}

// In `output`, ^ stands for an escape, and < for a backspace.
pub fn decoded(output: Str) -> Text { output.replace("^", "\u{1b}").replace("<", "\u{8}") }
