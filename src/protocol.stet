// Parses a line into a request. README.md lists the commands.
import ./racks { RackName }
import ./rejection { Rejection }
import ./tubes { Barcode }

pub type Request = query(Query)

pub type Query = rack(RackName) | tube(Barcode)

pub fn parse(line: [u8]) -> Request {
  // Replies repeat words of the request, so a line with a control character isn't a command.
  if not line.all(c => c is ' '..='~') { fail Rejection.unknown }

  text = line.utf8_lossy()
  match text.words().list()[..] {
    ["RACK", name] => :query(:rack(name))
    ["TUBE", barcode] => :query(:tube(parse_barcode(barcode)))
    ["RACK" | "TUBE", ..] => fail Rejection.args
    else => fail Rejection.unknown
  }
}

fn parse_barcode(word: Str) -> Barcode { Barcode.of(word) else fail Rejection.bad(word) }
