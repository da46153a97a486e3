// Parses a line into a request. README.md lists the commands.
import ./hardware { Condition, Part }
import ./laundry { Absorbency, Garment, Grams }
import ./name { Name }
import ./program { Program }
import ./refusal { Refusal }
import ./washer { DetergentMl, Order }

// One request may skip a day at most, since other clients' commands wait for it.
type AdvanceSeconds = Int where 0 <= it <= 86_400

type WaitSeconds = Int where 0 <= it <= 60

pub type Request = query(Query) | command(Command)

pub type Query = status | drum | receipt(id: Int) | totals | events(after: Int, wait: Duration)

pub type Command =
  | open_door
  | close_door
  | load(Garment)
  | unload
  | start(Order)
  | cancel
  | release
  | set_power(is_on: Bool)
  | advance(AdvanceSeconds)
  | set_condition(Part, Condition)

pub fn parse(line: [u8]) -> Request {
  text = line.utf8() else fail Refusal.unknown_command
  match text.words().list()[..] {
    ["STATUS"] => :query(:status)
    ["DRUM"] => :query(:drum)
    ["RECEIPT", id] => :query(:receipt(parse_number(id)))
    ["TOTALS"] => :query(:totals)
    ["EVENTS", after] => :query(:events(parse_number(after), 0s))
    ["EVENTS", after, wait] => :query(:events(parse_number(after), parse_wait(wait)))
    ["OPEN"] => :command(:open_door)
    ["CLOSE"] => :command(:close_door)
    ["LOAD", name, grams, absorbency] => :command(:load(parse_garment(name, grams, absorbency)))
    ["UNLOAD"] => :command(:unload)
    ["START", name, program, detergent] => :command(:start(parse_order(name, program, detergent)))
    ["ADVANCE", seconds] =>
      :command(:advance(AdvanceSeconds.of(parse_number(seconds)) else fail Refusal.bad_arguments))
    ["CANCEL"] => :command(:cancel)
    ["RELEASE"] => :command(:release)
    ["POWER", "on"] => :command(:set_power(true))
    ["POWER", "off"] => :command(:set_power(false))
    ["PART", part, condition] => :command(
      :set_condition(
        Part.from_name(part) else fail Refusal.bad_arguments,
        Condition.from_name(condition) else fail Refusal.bad_arguments,
      )
    )
    [word, ..] if is_command(word) => fail Refusal.bad_arguments
    else => fail Refusal.unknown_command
  }
}

fn is_command(word: Str) -> Bool {
  word is "STATUS" | "DRUM" | "RECEIPT" | "TOTALS" | "EVENTS" | "OPEN" | "CLOSE" | "LOAD" | "UNLOAD"
    | "START" | "ADVANCE" | "CANCEL" | "RELEASE" | "POWER" | "PART"
}

fn parse_garment(name: Str, grams: Str, absorbency: Str) -> Garment {
  Garment {
    name: parse_name(name),
    grams: Grams.of(parse_number(grams)) else fail Refusal.bad_arguments,
    absorbency: Absorbency.of(parse_number(absorbency)) else fail Refusal.bad_arguments,
  }
}

fn parse_order(roommate: Str, program: Str, detergent_ml: Str) -> Order {
  Order {
    roommate: parse_name(roommate),
    program: Program.from_name(program) else fail Refusal.bad_arguments,
    detergent_ml: DetergentMl.of(parse_number(detergent_ml)) else fail Refusal.bad_arguments,
  }
}

fn parse_wait(word: Str) -> Duration {
  Duration.from_seconds(WaitSeconds.of(parse_number(word)) else fail Refusal.bad_arguments)
}

fn parse_name(word: Str) -> Name { Name.of(word) else fail Refusal.bad_arguments }

fn parse_number(word: Str) -> Int { word.parse_digits(10) else fail Refusal.bad_arguments }
