// Parses a line into a request. README.md lists the commands.
import ./lists { Entry, ListName }
import ./racks { RackName, slots_per_rack }
import ./rejection { Rejection }
import ./tubes { Barcode, Warmth }

pub type Request = query(Query) | command(Command)

pub type Query = rack(RackName) | tube(Barcode) | status(ListName) | freezer

pub type Command =
  | pick(ListName, List<Barcode>)
  | store(ListName, List<Entry>)
  | collect(ListName)
  | hold(ListName)

pub fn Command.list_name(self) -> read ListName {
  match self {
    :pick(name, _) | :store(name, _) | :collect(name) | :hold(name) => name
  }
}

const max_figure_digits = 9

pub fn parse(line: [u8]) -> Request {
  // Replies repeat words of the request, so a line with a control character isn't a command.
  if not line.all(c => c is ' '..='~') { fail Rejection.unknown }

  text = line.utf8_lossy()
  words = text.words().list()
  match words[..] {
    ["PICK", name, _, ..] if words.size - 2 <= slots_per_rack =>
      :command(:pick(parse_name(name), words[2..].map(word => parse_barcode(word))))
    ["STORE", name, _, ..] if words.size - 2 <= slots_per_rack =>
      :command(:store(parse_name(name), words[2..].map(word => parse_entry(word))))
    ["COLLECT", name] => :command(:collect(parse_name(name)))
    ["HOLD", name] => :command(:hold(parse_name(name)))
    ["STATUS", name] => :query(:status(parse_name(name)))
    ["RACK", name] => :query(:rack(name))
    ["TUBE", barcode] => :query(:tube(parse_barcode(barcode)))
    ["FREEZER"] => :query(:freezer)
    ["PICK" | "STORE" | "COLLECT" | "HOLD" | "STATUS" | "RACK" | "TUBE" | "FREEZER", ..] =>
      fail Rejection.args
    else => fail Rejection.unknown
  }
}

fn parse_barcode(word: Str) -> Barcode { Barcode.of(word) else fail Rejection.bad(word) }

fn parse_name(word: Str) -> ListName { ListName.of(word) else fail Rejection.bad(word) }

fn parse_entry(word: Str) -> Entry { read_entry(word) else fail Rejection.bad(word) }

// Reads BARCODE:ALLOWANCE+EXPOSURE or BARCODE+EXPOSURE.
fn read_entry(word: Str) -> Entry? {
  (tube, exposure) = word.cut('+')
  (barcode, allowance) = tube.cut(':')
  Entry {
    barcode: try Barcode.of(barcode),
    allowance: if allowance is some(digits) { try read_figure(digits) } else { none },
    exposure: try read_figure(try exposure),
  }
}

fn read_figure(digits: Str) -> Warmth? {
  if digits.size <= max_figure_digits { Warmth.of(try digits.parse_digits(10)) } else { none }
}
