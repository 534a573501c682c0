// Looks outward from the waiting plots for a line to the kept one, around those that were passed
// over. The top of src/bearings.stet says what a line and a need are.
import ./earshot { Earshot }
import ./vineyard { Site }
import ./waiting { Waiting }

// The first plot is waiting. Each of the others hears the one before, and is out of earshot so far.
pub spec fn is_line(earshot: Earshot, waiting: Waiting, line: [Site]) -> Bool {
  line.size > 0
    and waiting.has(line[0])
    and line.all_distinct(plot => plot)
    and every at in 1..line.size {
      not earshot.plots.has(line[at]) and earshot.radio.is_hop(line[at], line[at - 1])
    }
}

// A line may have `room` plots. `relays` says which plot each was reached from, if it has been. For
// the proofs, `rooms` has the sensors that were then left for it and the rest of its line.
pub type Sweep {
  pub readonly earshot: read Earshot,
  pub readonly waiting: ProofOnly<Waiting>,
  pub readonly needs: [Size],
  pub readonly room: Size,
  relays: List<Site?>,
  rooms: ProofOnly<List<Size>>,
}
  claim @needs.size == @relays.size == @rooms.size == @earshot.radio.places.size
  claim every plot, room in @rooms {
    room <= @room
      and if room > 0 and @relays[plot] is none { @waiting.has(plot) and @earshot.plots.has(plot) }
  }
  claim every plot, from in @relays {
    if from is some(relay) {
      not @earshot.plots.has(plot)
        and @earshot.radio.is_hop(plot, relay)
        and 0 < @room_at(plot) < @room_at(relay)
    }
  }

// This is 0 if the plot hasn't been reached.
pub spec fn Sweep.room_at(self, plot: Int) -> Int { @rooms.get(plot) else 0 }

// The plot's need, or more if the sensors that were left for it turn out to be too few.
pub spec fn Sweep.open_need(self, plot: Int) -> Int {
  max(@needs.get(plot) else 0, @room_at(plot) + 1)
}

pub spec fn Sweep.open_needs(self) -> [Int] {
  range_list(0, @needs.size).map(plot => @open_need(plot))
}

pub spec fn Sweep.has_same_aim(self, other: Sweep) -> Bool {
  @earshot == other.earshot
    and @waiting == other.waiting
    and @needs == other.needs
    and @room == other.room
}

pub fn Sweep.new(
  earshot: Earshot,
  waiting: Waiting,
  needs: [Size],
  room: Size,
  starts: [Site],
) -> Sweep {
  proved require needs.size == earshot.radio.places.size
    and every start in starts { waiting.has(start) and earshot.plots.has(start) }
  claim result.earshot == earshot
    and result.waiting == waiting
    and result.needs == needs
    and result.room == room
  claim every plot in 0..needs.size {
    result.room_at(plot) == if starts.has(plot) { room } else { 0 }
  }

  Sweep {
    earshot,
    waiting: proof_only(waiting),
    needs,
    room,
    relays: List.filled(needs.size, none),
    rooms: proof_only(List.filled_by(needs.size, plot => if starts.has(plot) { room } else { 0 })),
  }
}

// Returns a shortest line from one of `starts`, if there's room for it.
pub fn Sweep.find_line(edit self, starts: [Site], kept: Site) -> List<Site>? {
  proved require @needs.get(kept) == 1 and every need in @needs { need > 0 }
  proved require every start in starts { @needs.get(start) is some(need) and need <= @room }
  proved require every plot in 0..@needs.size {
    @room_at(plot) == if starts.has(plot) { @room } else { 0 }
  }

  proved require every a: Site, b: Site {
    if @earshot.radio.is_hop(b, a) { @needs[a] <= @needs[b] + 1 }
  }

  claim @has_same_aim(old self)
  claim if result is some(line) {
    is_line(@earshot, @waiting, line) and line.has(kept) and line.size <= @room
  }

  claim if result is none {
    @open_need(kept) == 1
      and @has_spread_from_all_but([])
      and every start in starts { @open_need(start) > @room }
  }

  claim terminates

  var newest = copy starts
  for left in reverse 0..@room {
    invariant @has_same_aim(old self) and @has_spread_from_all_but(newest)
    invariant every plot in newest { @room_at(plot) == left > 0 }
    invariant newest.has(kept) or @room_at(kept) == 0

    if newest.has(kept) { return @line_to(kept) }
    newest = @spread(newest, left)
  }

  none
}

// A hop out of earshot lowers the open need by at most one, unless it's from one of `newest`.
pub spec fn Sweep.has_spread_from_all_but(self, newest: [Site]) -> Bool {
  every a: Site, b: Site {
    if @earshot.radio.is_hop(b, a) and not @earshot.plots.has(b) and not newest.has(a) {
      @open_need(a) <= @open_need(b) + 1
    }
  }
}

// Returns the plots that are newly reached from `relays`, with `left` sensors for them and the
// rest.
fn Sweep.spread(edit self, relays: [Site], left: Size) -> List<Site> {
  proved require every need in @needs { need > 0 }
  proved require every relay in relays { @room_at(relay) == left + 1 }
  proved require every plot in 0..@needs.size { @room_at(plot) == 0 or @room_at(plot) >= left }
  claim @has_same_aim(old self) and @has_reached_just(result, old self, left)
  claim every relay in relays, plot: Site {
    if @earshot.radio.is_hop(plot, relay) and not @earshot.plots.has(plot) {
      @open_need(plot) > left
    }
  }

  earshot = @earshot
  var reached = List<Site>()
  for done, relay in relays {
    for at, plot in earshot.neighbors[relay] {
      invariant @has_same_aim(old self) and @has_reached_just(reached, old self, left)
      invariant every each in relays[..done], other: Site {
        if earshot.radio.is_hop(other, each) and not earshot.plots.has(other) {
          @open_need(other) > left
        }
      }

      invariant every other in earshot.neighbors[relay][..at] {
        earshot.plots.has(other) or @open_need(other) > left
      }

      if @needs[plot] <= left and not earshot.is_heard[plot] and @relays[plot] is none {
        @relays[plot] = relay
        @rooms = proof_only(@rooms.with_item_at(plot, left))
        reached.push(plot)
      }
    }
  }

  reached
}

// Just `plots` have been reached since `before`, each with `left` sensors.
spec fn Sweep.has_reached_just(self, plots: [Site], before: Sweep, left: Size) -> Bool {
  (every plot in plots { before.room_at(plot) == 0 and @room_at(plot) == left > 0 })
    and every plot in 0..@needs.size { plots.has(plot) or @room_at(plot) == before.room_at(plot) }
}

fn Sweep.line_to(self, last: Site) -> List<Site> {
  proved require @room_at(last) > 0
  claim is_line(@earshot, @waiting, result) and result.has(last) and result.size <= @room
  claim terminates

  var line: List<Site> = [last], here = last
  loop {
    invariant 0 < line.size <= @room_at(here) and line[0] == last and line[line.size - 1] == here
    invariant line.all_distinct(plot => plot)
    invariant every plot in line { plot < @needs.size and @room_at(plot) <= @room_at(here) }
    invariant every at in 1..line.size { @relays[line[at - 1]] == line[at] }
    decreases @room - @room_at(here)

    here = @relays[here] else return line.reversed()
    line.push(here)
  }
}
