// STABCALC, a pretend stability calculator for an imaginary ship. Every figure is made up.
//
// Some inputs always upset it, and its temper adds other trouble at random. It uses no ports, so
// the tests and the `pretend` command run the same calculator.
import random

pub type Percent = Int where 0 <= it <= 100
pub type Action = print(Text) | pause(Duration) | hang | exit(u8)

pub data Weight { tonnes: F64, vcg: F64 }

table Tank | key: Str | full_tonnes: F64 | vcg: F64 {
  fuel     | "1"      | 300.0            | 1.5
  water    | "2"      | 100.0            | 4.0
  ballast  | "3"      | 600.0            | 0.8
}

const lightship = Weight { tonnes: 2000.0, vcg: 6.0 }
const deck_limit_tonnes = 1500.0
const highest_vcg = 30.0

type Question =
  | welcome
  | main_menu
  | name
  | weight
  | height(tonnes: F64)
  | tank_menu
  | level(Tank)
  | confirm_clear
  | more
  // The demo's description doesn't know these three. Esc leaves the first two, for the main menu
  // and the tank menu, and nothing but Y or N leaves the last.
  | override_code
  | lashings
  | angle_of_loll

pub type Stabcalc {
  rng: random.Rng,
  temper: Percent,
  asking: Question = :welcome,
  name: Text = "",
  weights: List<Weight> = [],
  tanks: Map<Tank, Weight> = Map(),
  actions: List<Action> = [],
}

// Each kind of trouble strikes `temper` times in 100 chances.
pub fn Stabcalc.new(seed: Int, temper: Percent) -> Stabcalc {
  Stabcalc { rng: random.new(seed), temper }
}

pub fn Stabcalc.greet(edit self) -> List<Action> {
  @say("\u{1b}[2J\u{1b}[1mSTABCALC 2.1 (1987)\u{1b}[0m   M.V. IMAGINARY")
  @ask(:welcome)
  replace(edit @actions, [])
}

pub fn Stabcalc.answer(edit self, line: Str) -> List<Action> {
  @ask(@handle(line.trim()))
  replace(edit @actions, [])
}

fn Stabcalc.is_moody(edit self) -> Bool { @rng.below(100) < @temper }
fn Stabcalc.say(edit self, line: Str) { @actions.push(:print("{line}\n")) }

fn Stabcalc.ask(edit self, question: Question) {
  @asking = question
  text = wording(question)
  cut = if @is_moody() { text.size / 2 } else { text.size }
  @actions.push(:print(text[..cut]))
  if cut < text.size { @actions.append([:pause(50ms), :print(text[cut..])]) }

  // Until this pause is over, the line looks exactly like the usual prompt for a weight.
  if question is :lashings {
    @actions.append([:pause(300ms), :print(" WITH LASHINGS (Y/N)? ")])
  }
}

fn wording(question: Question) -> Text {
  match question {
    :welcome => "PRESS RETURN TO BEGIN"
    :main_menu =>
      "\n 1 NAME      2 ADD WEIGHT   3 TANKS\n 4 COMPUTE   5 CLEAR        9 EXIT\nCHOICE? "
    :name => "CONDITION NAME? "
    :weight | :lashings => "WEIGHT (T)? "
    :height(_) => "ENTER VCG ABOVE KEEL (M)\n"
    :tank_menu => "\n 1 FUEL   2 FRESH WATER   3 BALLAST   0 BACK\nCHOICE? "
    :level(tank) => "LEVEL OF TANK {tank.key} (%)? "
    :confirm_clear => "CLEAR ALL (Y/N)? "
    :more => "-- MORE --"
    :override_code => "OVER THE DECK LIMIT. OVERRIDE CODE? "
    :angle_of_loll => "NEGATIVE GM. FIND ANGLE OF LOLL (Y/N)? "
  }
}

// Acts on an answer, and returns the next question.
fn Stabcalc.handle(edit self, line: Str) -> Question {
  is_escape = line.has(27)
  match @asking {
    :welcome => :main_menu
    :main_menu => @choose(line)
    :name => {
      @name = line
      :main_menu
    }
    :weight => match line.to_float() {
      some(tonnes) if tonnes > deck_limit_tonnes => :override_code
      some(tonnes) if tonnes >= 0.0 => :height(tonnes)
      else => if is_escape { :main_menu } else { @complain("BAD WEIGHT", :weight) }
    }
    :height(tonnes) => {
      vcg = line.to_float() else return @complain("BAD VCG. WEIGHT DROPPED", :main_menu)
      if vcg > highest_vcg { @actions.push(:hang) }
      @weights.push(Weight { tonnes, vcg })
      :main_menu
    }
    :tank_menu => {
      if Tank.all.first_where(tank => tank.key == line) is some(tank) { return :level(tank) }
      if line == "0" { :main_menu } else { :tank_menu }
    }
    :level(tank) => @fill(tank, line)
    :confirm_clear => @clear(line == "Y")
    :more => @finish_report()
    :override_code => if is_escape { :main_menu } else { :override_code }
    :lashings => if is_escape { :tank_menu } else { :lashings }
    :angle_of_loll => if line is "Y" | "N" { :main_menu } else { :angle_of_loll }
  }
}

fn Stabcalc.complain(edit self, complaint: Str, next: Question) -> Question {
  @say("\u{7}*** {complaint}")
  next
}

fn Stabcalc.choose(edit self, choice: Str) -> Question {
  match choice {
    "1" => :name
    "2" => if @is_moody() { :lashings } else { :weight }
    "3" => :tank_menu
    "4" => @begin_report()
    "5" => :confirm_clear
    "9" => {
      @actions.push(:exit(0))
      :main_menu
    }
    else => :main_menu
  }
}

fn Stabcalc.fill(edit self, tank: Tank, line: Str) -> Question {
  if line.to_float() is some(level) and 0.0 <= level <= 100.0 {
    @tanks[tank] = Weight { tonnes: tank.full_tonnes * level / 100.0, vcg: tank.vcg }
    return :tank_menu
  }

  @complain("LEVEL OUT OF RANGE. IGNORED", :tank_menu)
}

fn Stabcalc.clear(edit self, is_confirmed: Bool) -> Question {
  if is_confirmed {
    @weights.truncate(if @is_moody() { 1 } else { 0 })
    @tanks.clear()
    @say("CLEARED.")
  }

  @say("ON BOARD: {@weights.size} WEIGHTS, {@tanks.size} TANKS")
  :main_menu
}

fn Stabcalc.total(self) -> Weight {
  var tonnes = 0.0, moment = 0.0
  for weight in [lightship] + @weights + @tanks.values() {
    tonnes += weight.tonnes
    moment += weight.tonnes * weight.vcg
  }

  Weight { tonnes, vcg: moment / tonnes }
}

fn draft(total: Weight) -> F64 { total.tonnes / 900.0 }

fn metacentric_height(total: Weight) -> F64 {
  0.53 * draft(total) + 18.0 / draft(total) - total.vcg
}

fn column(figure: F64, places: u8) -> Text { figure.to_fixed(places).pad_start(8) }

fn Stabcalc.begin_report(edit self) -> Question {
  total = @total()
  @say("COMPUTING...")
  if @is_moody() {
    @actions.push(if @rng.below(2) == 0 { :hang } else { :exit(136) })
  }

  @say(@name)
  @say("DISPLACEMENT {column(total.tonnes, 1)} T")
  @say("DRAFT        {column(draft(total), 2)} M    KG {column(total.vcg, 2)} M")
  :more
}

fn Stabcalc.finish_report(edit self) -> Question {
  gm = metacentric_height(@total())
  if gm < 0.0 { return :angle_of_loll }
  @say("GM           {column(gm, 2)} M")
  @say("CRITERIA: {if gm >= 0.15 { "MET" } else { "NOT MET" }}")
  :main_menu
}
