// Looks outward from the waiting plots for a line to the kept one, around those that were passed
// over.
import ./earshot { Earshot }
import ./vineyard { Site }
import ./waiting { Waiting }

// `needs` starts as the fewest sensors that it could take to get from each plot to the kept one.
// Once a plot is reached, that's raised to just over the sensors that are left for it, so it isn't
// reached again. `relays` says which plot it was reached from.
pub type Sweep {
  pub readonly earshot: ProofOnly<Earshot>,
  pub readonly waiting: ProofOnly<Waiting>,
  pub readonly room: Size,
  pub readonly needs: List<Size>,
  relays: List<Site?>,
}
  claim @needs.size == @relays.size == @earshot.radio.places.size
  claim every plot, from in @relays {
    if from is some(relay) {
      not @earshot.plots.has(plot)
        and @earshot.radio.is_hop(plot, relay)
        and @has_reached(relay)
        and @needs[plot] < @needs[relay]
    }
  }

pub spec fn Sweep.has_reached(self, plot: Site) -> Bool {
  @needs.get(plot) is some(need)
    and 1 < need <= @room + 1
    and (@waiting.has(plot) or @relays.get(plot) is some(some(_)))
}

// The first plot is waiting. Each of the others hears the one before, and is out of earshot so far.
pub spec fn is_line(earshot: Earshot, waiting: Waiting, line: [Site]) -> Bool {
  line.size > 0
    and waiting.has(line[0])
    and line.all_distinct(plot => plot)
    and every at in 1..line.size {
      not earshot.plots.has(line[at]) and earshot.radio.is_hop(line[at], line[at - 1])
    }
}

pub fn Sweep.new(
  earshot: Earshot,
  waiting: Waiting,
  room: Size,
  needs: [Size],
  starts: [Site],
) -> Sweep {
  proved require needs.size == earshot.radio.places.size
  claim result.earshot == earshot and result.waiting == waiting and result.room == room
  claim every plot, need in result.needs {
    need == if starts.has(plot) { room + 1 } else { needs[plot] }
  }

  var raised = copy needs
  for start in starts { raised[start] = room + 1 }

  Sweep {
    earshot: proof_only(earshot),
    waiting: proof_only(waiting),
    room,
    needs: raised,
    relays: List.filled(needs.size, none),
  }
}

// Returns the plots that are newly reached from `relays`, with `left` sensors for them and the
// rest.
pub fn Sweep.spread(edit self, earshot: Earshot, relays: [Site], left: Size) -> List<Site> {
  proved require earshot == @earshot and every need in @needs { need > 0 }
  proved require every relay in relays { @has_reached(relay) and @needs[relay] == left + 2 }
  claim @earshot == old @earshot and @waiting == old @waiting and @room == old @room
  claim @has_raised(old @needs, result, left)
  claim every relay in relays, plot: Site {
    if earshot.radio.is_hop(plot, relay) and not earshot.plots.has(plot) { @needs[plot] > left }
  }

  var reached = List<Site>()
  for done, relay in relays {
    for at, plot in earshot.neighbors[relay] {
      invariant @has_raised(old @needs, reached, left)
      invariant every each in relays { @has_reached(each) and @needs[each] == left + 2 }
      invariant every each in relays[..done], other: Site {
        if earshot.radio.is_hop(other, each) and not earshot.plots.has(other) {
          @needs[other] > left
        }
      }

      invariant every other in earshot.neighbors[relay][..at] {
        earshot.plots.has(other) or @needs[other] > left
      }

      if @needs[plot] <= left and not earshot.is_heard[plot] {
        (@needs[plot], @relays[plot]) = (left + 1, relay)
        reached.push(plot)
      }
    }
  }

  reached
}

// Just the `reached` plots' needs are other than `before`.
pub spec fn Sweep.has_raised(self, before: [Size], reached: [Site], left: Size) -> Bool {
  before.size == @needs.size
    and (every plot in reached { @has_reached(plot) })
    and every plot, need in @needs {
      if reached.has(plot) { before[plot] < need == left + 1 } else { need == before[plot] }
    }
}

pub fn Sweep.line_to(self, last: Site) -> List<Site> {
  proved require @has_reached(last)
  claim is_line(@earshot, @waiting, result) and result.has(last) and result.size <= @room
  claim terminates

  var line: List<Site> = [last], here = last
  loop {
    invariant 0 < line.size < @needs[here] and line[0] == last and line[line.size - 1] == here
    invariant @has_reached(here) and line.all_distinct(plot => plot)
    invariant every plot in line { plot < @needs.size and @needs[plot] <= @needs[here] }
    invariant every at in 1..line.size { @relays[line[at - 1]] == line[at] }
    decreases @room + 1 - @needs[here]

    here = @relays[here] else return line.reversed()
    line.push(here)
  }
}
