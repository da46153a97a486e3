// Parses a line into a request. README.md lists the commands.
import ./laundry { Absorbency, Garment, Grams }
import ./name { Name }
import ./refusal { Refusal }

pub type Request = query(Query) | command(Command)

pub type Query = drum

pub type Command = open_door | close_door | load(Garment) | unload

pub fn parse(line: [u8]) -> Request {
  text = line.utf8() else fail Refusal.unknown_command
  match text.words().list()[..] {
    ["DRUM"] => :query(:drum)
    ["OPEN"] => :command(:open_door)
    ["CLOSE"] => :command(:close_door)
    ["LOAD", name, grams, absorbency] => :command(:load(parse_garment(name, grams, absorbency)))
    ["UNLOAD"] => :command(:unload)
    [word, ..] if is_command(word) => fail Refusal.bad_arguments
    else => fail Refusal.unknown_command
  }
}

fn is_command(word: Str) -> Bool { word is "DRUM" | "OPEN" | "CLOSE" | "LOAD" | "UNLOAD" }

fn parse_garment(name: Str, grams: Str, absorbency: Str) -> Garment {
  Garment {
    name: parse_name(name),
    grams: Grams.of(parse_number(grams)) else fail Refusal.bad_arguments,
    absorbency: Absorbency.of(parse_number(absorbency)) else fail Refusal.bad_arguments,
  }
}

fn parse_name(word: Str) -> Name { Name.of(word) else fail Refusal.bad_arguments }

fn parse_number(word: Str) -> Int { word.parse_digits(10) else fail Refusal.bad_arguments }
