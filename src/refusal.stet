// Why a request was refused. README.md explains each reason to clients.
import ./days { Day, show }
import ./parts { ChangeName, PartName, Slot }

pub type Refusal =
  | usage(form: Text)
  | bad(argument: Text)
  | no_part(PartName)
  | removed(PartName)
  | no_change(ChangeName)
  | exists(name: Text)
  | in_use(PartName)
  | no_session
  | in_session
  | incomplete
  | empty
  | mixed
  | cancelled(ChangeName)
  | stale(ChangeName)
  | conflict(slot: Slot, day: Day)
  | cycle(day: Day, path: List<PartName>)
  | too_complex
  | overflow
  | busy
  | not_saved
  | no_cursor
  | full(quota: Text)

// What the client is sent after "ERR".
pub fn Refusal.words(self) -> Text {
  match self {
    :usage(form) => "usage {form}"
    :bad(argument) => "bad {argument}"
    :no_part(name) => "no_part {name}"
    :removed(name) => "removed {name}"
    :no_change(name) => "no_change {name}"
    :exists(name) => "exists {name}"
    :in_use(name) => "in_use {name}"
    :no_session => "no_session"
    :in_session => "in_session"
    :incomplete => "incomplete"
    :empty => "empty"
    :mixed => "mixed"
    :cancelled(name) => "cancelled {name}"
    :stale(name) => "stale {name}"
    :conflict((assembly, position), day) => "conflict {assembly} {position} {show(day)}"
    :cycle(day, path) => "cycle {show(day)} {path.join(" ")}"
    :too_complex => "too_complex"
    :overflow => "overflow"
    :busy => "busy"
    :not_saved => "not_saved"
    :no_cursor => "no_cursor"
    :full(quota) => "full {quota}"
  }
}
