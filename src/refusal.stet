// Why a request was refused. A refused request changes nothing.

pub type Refusal =
  | unknown_command
  | usage
  | bad(field: Text)
  | never_done
  | name_taken
  | rack_full
  | not_waiting
  | not_inside
  | not_on_pass(names: List<Text>)
  | stale(names: List<Text>)
  | no_such_tray
  | already_done
  | not_probed
  | nothing_waiting
  | door_shut
  | oven_full
  | no_climate(clashes: List<Text>)
  | too_hot(limit: Int)
  | door_open
  | occupied(shelves: Int)
  | cleaning

// The reply: "no", a word for a program to match, and then a hint for a person.
pub fn Refusal.reply(self) -> Text {
  match self {
    :unknown_command => "no unknown-command"
    :usage => "no usage: that command takes other arguments"
    :bad(field) => "no bad-value: {field} is missing, malformed or out of range"
    :never_done => "no never-done: the lowest heat must be 30 or more, and above any probe target"
    :name_taken => "no name-taken: another tray has that name"
    :rack_full => "no rack-full: too many trays are waiting"
    :not_waiting => "no not-waiting: no tray of that name is waiting"
    :not_inside => "no not-inside: no tray of that name is in the oven"
    :not_on_pass(names) => "no not-on-pass: the pass doesn't have {names.join(", ")}"
    :stale(names) => "no stale: it's too late to send {names.join(", ")}"
    :no_such_tray => "no no-such-tray: no tray of that name is waiting or in the oven"
    :already_done => "no already-done: it's too late to change that tray's target"
    :not_probed => "no not-probed: a timed dish has no target"
    :nothing_waiting => "no nothing-waiting: there's no tray to load"
    :door_shut => "no door-shut: open the door first"
    :oven_full => "no oven-full: every shelf is occupied"
    :no_climate(clashes) => "no no-climate: it can't share with {clashes.join(", ")}"
    :too_hot(limit) => "no too-hot: leave the door open until the air is down to {limit}"
    :door_open => "no door-open: close the door first"
    :occupied(shelves) => "no occupied: there's food on {shelves.with_noun("shelf", "shelves")}"
    :cleaning => "no cleaning: the door is locked until the cleaning ends"
  }
}
