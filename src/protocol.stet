// Parses a line into a request. README.md lists the commands.
import ./racks { RackName }
import ./rejection { Rejection }

pub type Request = query(Query)

pub type Query = rack(RackName)

pub fn parse(line: [u8]) -> Request {
  // Replies repeat words of the request, so a line with a control character isn't a command.
  if not line.all(c => c is ' '..='~') { fail Rejection.unknown }

  text = line.utf8_lossy()
  match text.words().list()[..] {
    ["RACK", name] => :query(:rack(name))
    ["RACK", ..] => fail Rejection.args
    else => fail Rejection.unknown
  }
}
