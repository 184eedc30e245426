// Why a request was refused. README.md explains each reason to clients.
import ./parts { PartName }

pub type Refusal =
  | usage(form: Text)
  | bad(argument: Text)
  | no_part(PartName)
  | exists(PartName)
  | full(quota: Text)

// What the client is sent after "ERR".
pub fn Refusal.words(self) -> Text {
  match self {
    :usage(form) => "usage {form}"
    :bad(argument) => "bad {argument}"
    :no_part(name) => "no_part {name}"
    :exists(name) => "exists {name}"
    :full(quota) => "full {quota}"
  }
}
