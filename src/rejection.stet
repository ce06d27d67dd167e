// Why a request was rejected. A rejected request changes nothing.
pub type Rejection =
  | unknown  // There's no such command, or none that this caller may use.
  | denied  // The token is wrong, or has been replaced.
  | bad(Text)  // An argument is malformed or out of range.
  | missing(Text)  // There's no such series, puzzle, paper, issue or delivery.
  | duplicate(series: Text, number: Int)  // That puzzle has this body, or once had it.
  | too_late  // The issue, or one that canceling it would shift, has gone to press.
  | ask_paper  // The paper has later packages, or may have printed this one, so it has to cancel.
  | full(Text)  // One of the server's quotas is used up.

pub fn Rejection.reply(self) -> Text {
  match self {
    :unknown => "ERR unknown"
    :denied => "ERR denied"
    :bad(reason) => "ERR bad {reason}"
    :missing(what) => "ERR missing {what}"
    :duplicate(series, number) => "ERR duplicate {series} {number}"
    :too_late => "ERR too_late"
    :ask_paper => "ERR ask_paper"
    :full(what) => "ERR full {what}"
  }
}
