// What always holds of the machines of a network. `Network` claims these, and agreement.stet draws
// the rules in NOTES.md from them. They're about what each machine has saved, so they cover those
// that are down. Nothing here is run.
import ./logs { has_no_repeats }
import ./machines { Machine }
import ./requests { Request, RequestId }

// The order that the office has made permanent so far.
pub spec fn official(machines: [Machine]) -> [Request] {
  if machines.size > 0 { machines[0].saved.confirmed } else { [] }
}

// The first machine is the only office, and each has confirmed the first few of its order.
pub spec fn are_in_step(machines: [Machine]) -> Bool {
  machines.size > 0 and every at, machine in machines {
    (machine.saved.role is :office) == (at == 0)
      and machine.saved.confirmed.is_prefix_of(official(machines))
  }
}

// Whether these are the same machines later on, and none has taken back anything that it had saved.
pub spec fn have_grown(before: [Machine], after: [Machine]) -> Bool {
  after.size == before.size and every at in 0..before.size {
    after[at].name == before[at].name and after[at].saved.extends(before[at].saved)
  }
}

pub spec fn have_saved_nothing(before: [Machine], after: [Machine]) -> Bool {
  after.size == before.size
    and every at in 0..before.size { identical(after[at].saved, before[at].saved) }
}

// Whether each of these very requests is among the others, and not just one with its id.
pub spec fn are_among(requests: [Request], others: [Request]) -> Bool {
  every request in requests { others.has(request) }
}

pub spec fn hold_only(machines: [Machine], accepted: [Request]) -> Bool {
  every machine in machines {
    are_among(machine.saved.confirmed, accepted) and are_among(machine.saved.tentative, accepted)
  }
}

// Whether each accepted request is saved at the desk that accepted it.
pub spec fn keep_their_own(machines: [Machine], accepted: [Request]) -> Bool {
  every request in accepted {
    any machine in machines {
      machine.name == request.id.desk.value and machine.saved.knows(request.id)
    }
  }
}

// Whether this is a request that the machine has just drafted.
pub spec fn is_new_at(machine: Machine, request: Request) -> Bool {
  request.id.desk.value == machine.name
    and not machine.saved.knows(request.id)
    and (if request.prerequisite() is some(id) { machine.saved.knows(id) })
    and every id: RequestId {
      if machine.saved.knows(id) { id < request.id }
    }
}

pub spec fn are_settled(machines: [Machine]) -> Bool {
  every machine in machines {
    machine.node() is not none
      and machine.saved.tentative.is_empty()
      and machine.saved.confirmed.size == official(machines).size
  }
}

// Once no desk has anything left to pass on, the office has confirmed every accepted request.
pub proof fn settled_is_complete(machines: [Machine], accepted: [Request]) {
  require are_settled(machines), are_in_step(machines), has_no_repeats(accepted)
  require hold_only(machines, accepted), keep_their_own(machines, accepted)
  claim every machine in machines { are_among(accepted, machine.saved.confirmed) }

  prove are_among(accepted, official(machines))
}
