// What the engine says has happened. The trace, the summary and the store are all fed from these.
import ./locks { Load }
import ./records { Entry, Refusal }
import ./script { Arrival, Step, Ticket, Ticks }

pub data Event { time: Ticks, ticket: Ticket, change: Change }

pub type Change =
  | arrived
  | postponed(reason: Delay)  // it wasn't admitted in the tick that it arrived
  | admitted(load: Load)      // the load just before
  | blocked(key: Text)
  | unblocked
  | shed(cause: ShedCause)
  | committed(writes: List<Entry>, reads: List<Entry>)
  | rolled_back(step: Step, refusal: Refusal)
  | expired(stage: Stage)

pub table Delay    | message: Str {
  over_limit       | "the blocked share is over its limit"
  likely_collision | "likely to collide"
  others_first     | "earlier arrivals go first"
}

pub type ShedCause = deadlock | overload

pub table Stage | label: Str {
  in_line       | "in line"
  blocked       | "blocked"
  running       | "running"
}

// The event as a line of the trace.
pub fn Event.describe(self, arrivals: [Arrival]) -> Text {
  description = match @change {
    :arrived => "arrived ({arrivals[@ticket].kind})"
    :postponed(reason) => "postponed ({reason.message})"
    :admitted(load) => "admitted ({load.blocked} of {load.held} locks blocked)"
    :blocked(key) => "blocked on {key}"
    :unblocked => "unblocked"
    :shed(cause) => "shed ({cause.name})"
    :committed(_, reads) if reads.is_empty() => "committed"
    :committed(_, reads) => "committed (read {reads.map(describe_read).join("; ")})"
    :rolled_back(step, refusal) => "rolled back ({step.spelling()}: {refusal.message})"
    :expired(stage) => "expired ({stage.label})"
  }

  "{@time} {arrivals[@ticket].name} {description}"
}

fn describe_read(entry: Entry) -> Text {
  if entry.value is some(value) { "{entry.key} = {value}" } else { "no {entry.key}" }
}
