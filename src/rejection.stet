// Why a request was rejected. A rejected request changes nothing.
pub type Rejection =
  | unknown         // The line isn't a command.
  | args            // It has the wrong number of arguments.
  | bad(Text)       // This word is malformed.
  | missing(Text)   // There's nothing by that name.
  | exists(Text)    // Another list has that name, or a tube of this stored STORE is collected.
  | repeated(Text)  // The list names this tube twice.
  | reserved(Text)  // This tube is on another list that isn't finished.
  | gone(Text)      // This tube has been collected.
  | present(Text)   // This tube is already in the freezer.
  | spent(Text)     // This tube couldn't afford to come in and be fetched with its whole tray.
  | away(Text)      // This list's tray isn't at the hatch, or it's a STORE.
  | full            // There are too many unfinished lists, or would be too many tubes.

// Returns what follows "ERR" in the reply.
pub fn Rejection.words(self) -> Text {
  match self {
    :unknown => "unknown"
    :args => "args"
    :bad(word) => "bad {word}"
    :missing(name) => "missing {name}"
    :exists(name) => "exists {name}"
    :repeated(barcode) => "repeated {barcode}"
    :reserved(barcode) => "reserved {barcode}"
    :gone(barcode) => "gone {barcode}"
    :present(barcode) => "present {barcode}"
    :spent(barcode) => "spent {barcode}"
    :away(name) => "away {name}"
    :full => "full"
  }
}
