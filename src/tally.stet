// Adds up a run's events: who ended when, and where they spent their time.
import ./events { Event }
import ./locks { Load }
import ./script { Arrival, Ticks }

type State = in_line | working | blocked | committed | rolled_back | expired

pub type Visit {
  arrived_at: Ticks,
  state: State = :in_line,
  since: Ticks,  // when it switched to this state
  pub readonly line_wait: Int = 0,
  pub readonly lock_wait: Int = 0,
}

pub fn Visit.total_time(self) -> Int { @since - @arrived_at }

fn Visit.switch_to(edit self, state: State, now: Ticks) {
  match @state {
    :in_line => @line_wait += now - @since
    :blocked => @lock_wait += now - @since
    :working | :committed | :rolled_back | :expired => {}
  }

  (@state, @since) = (state, now)
}

pub type Tally {
  pub readonly visits: List<Visit> = [],  // by ticket
  pub readonly postponed: Int = 0,
  pub readonly deadlocks: Int = 0,
  pub readonly overloads: Int = 0,
  pub readonly expired: Map<Text, Int> = Map(),  // by type
  pub readonly now: Ticks = 0,
  load: Load = Load {},
  // Each lock counts once for every tick that it's held.
  pub readonly held_ticks: i128 = 0,
  pub readonly blocked_ticks: i128 = 0,
}

pub fn Tally.new() -> Tally { Tally {} }

// Adds one tick's events, and the load that it left.
pub fn Tally.add(edit self, now: Ticks, happened: [Event], load: Load, arrivals: [Arrival]) {
  @held_ticks += i128(@load.held) * (now - @now)
  @blocked_ticks += i128(@load.blocked) * (now - @now)
  (@now, @load) = (now, load)
  for event in happened { @add_event(event, arrivals) }
}

fn Tally.add_event(edit self, event: Event, arrivals: [Arrival]) {
  if event.change is :arrived {
    @visits.push(Visit { arrived_at: event.time, since: event.time })
  }

  edit visit = @visits[event.ticket]
  match event.change {
    :arrived => {}
    :postponed(_) => @postponed += 1
    :admitted(_) | :unblocked => visit.switch_to(:working, event.time)
    :blocked(_) => visit.switch_to(:blocked, event.time)
    :shed(cause) => {
      visit.switch_to(:in_line, event.time)
      match cause {
        :deadlock => @deadlocks += 1
        :overload => @overloads += 1
      }
    }
    :committed(_, _) => visit.switch_to(:committed, event.time)
    :rolled_back(_, _) => visit.switch_to(:rolled_back, event.time)
    :expired(_) => {
      visit.switch_to(:expired, event.time)
      @expired.increment(arrivals[event.ticket].kind)
    }
  }
}

pub fn Tally.committed_by(self, time: Ticks) -> Int {
  @visits.count(visit => visit.state is :committed and visit.since <= time)
}
