// Parses a line into a request. README.md lists the commands.
import ./lists { ListName }
import ./racks { RackName, slots_per_rack }
import ./rejection { Rejection }
import ./tubes { Barcode }

pub type Request = query(Query) | command(Command)

pub type Query = rack(RackName) | tube(Barcode) | status(ListName) | freezer

pub type Command = pick(ListName, List<Barcode>) | collect(ListName)

pub fn parse(line: [u8]) -> Request {
  // Replies repeat words of the request, so a line with a control character isn't a command.
  if not line.all(c => c is ' '..='~') { fail Rejection.unknown }

  text = line.utf8_lossy()
  words = text.words().list()
  match words[..] {
    ["PICK", name, _, ..] if words.size - 2 <= slots_per_rack =>
      :command(:pick(parse_name(name), words[2..].map(word => parse_barcode(word))))
    ["COLLECT", name] => :command(:collect(parse_name(name)))
    ["STATUS", name] => :query(:status(parse_name(name)))
    ["RACK", name] => :query(:rack(name))
    ["TUBE", barcode] => :query(:tube(parse_barcode(barcode)))
    ["FREEZER"] => :query(:freezer)
    ["PICK" | "COLLECT" | "STATUS" | "RACK" | "TUBE" | "FREEZER", ..] => fail Rejection.args
    else => fail Rejection.unknown
  }
}

fn parse_barcode(word: Str) -> Barcode { Barcode.of(word) else fail Rejection.bad(word) }

fn parse_name(word: Str) -> ListName { ListName.of(word) else fail Rejection.bad(word) }
