// What always holds of the machines of a network and the messages between them, and why a save
// keeps it so. `Network` claims these, and agreement.stet draws the rules in NOTES.md from them.
// They're about what each machine has saved, so they cover those that are down. Nothing here is
// run.
import ./machines { Machine }
import ./requests { Request }

// The order that the office has made permanent so far.
pub spec fn official(machines: [Machine]) -> [Request] {
  if machines.size > 0 { machines[0].saved.confirmed } else { [] }
}

// The first machine is the only office, and each has confirmed the first few of its order.
pub spec fn are_in_step(machines: [Machine]) -> Bool {
  machines.size > 0 and every at, machine in machines {
    (machine.saved.role is :office) == (at == 0)
      and machine.saved.confirmed.is_prefix_of(official(machines))
  }
}

// Whether these are the same machines later on, and none has taken back anything that it had saved.
pub spec fn have_grown(before: [Machine], after: [Machine]) -> Bool {
  after.size == before.size and every at in 0..before.size {
    after[at].name == before[at].name and after[at].saved.extends(before[at].saved)
  }
}

// Whether each request here is an accepted one, just as it was accepted.
pub spec fn are_among(requests: [Request], accepted: [Request]) -> Bool {
  every request in requests { accepted.has(request) }
}

pub spec fn hold_only(machines: [Machine], accepted: [Request]) -> Bool {
  every machine in machines {
    are_among(machine.saved.confirmed, accepted) and are_among(machine.saved.tentative, accepted)
  }
}

// Whether each accepted request is saved at the desk that accepted it.
pub spec fn keep_their_own(machines: [Machine], accepted: [Request]) -> Bool {
  every request in accepted {
    any machine in machines {
      machine.name == request.id.desk and machine.saved.knows(request.id)
    }
  }
}

// Whether this is a request that the machine has just drafted.
pub spec fn is_new_at(machine: Machine, request: Request) -> Bool {
  request.id.desk == machine.name and not machine.saved.knows(request.id)
}
