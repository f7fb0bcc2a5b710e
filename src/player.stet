// Plays a script on a simulated network.
import ./errands { adds_request }
import ./networks { Network }
import ./reports
import ./scripts { Script, Step }

// Passes the transcript to `print`, a piece at a time. The seed decides when the faults strike.
pub fn play<E>(script: Script, seed: Int, print: fn(Str) fails E) {
  var network = Network.new(script.desks, seed)
  for step in script.steps {
    perform(edit network, script, step, print)
    for event in network.take_events() { print(reports.event_line(event)) }
  }

  print(reports.traffic_line(network))
}

fn perform<E>(edit network: Network, script: Script, step: Step, print: fn(Str) fails E) {
  // So what agreement.stet says of a network and its future is true of the one that's played.
  claim network.comes_after(old network)

  // A retry is refused, or else accepted with just what its `book` step gave.
  claim if step is :retry(_, position) and network.accepted != old network.accepted {
    script.steps.get(position) is some(:book(_, booking))
      and adds_request(old network.accepted, network.accepted, :retry(booking))
  }

  match step {
    :book(at, booking) => network.serve(at, :book(booking))
    :retry(at, position) => {
      :book(_, booking) = script.steps[position] else panic("a retry names a booking")
      network.serve(at, :retry(booking))
    }
    :cancel(at, title) => network.serve(at, :cancel(title))
    :link(a, b) => network.link(a, b)
    :cut(a, b) => network.cut(a, b)
    :crash(at, ticks) => network.crash(at, ticks)
    :faults(faults) => network.faults = faults
    :wait(ticks) => for _ in 0..ticks { network.tick() }
    :heal => network.heal()
    :show(nodes) => print(reports.schedules_at(network, nodes))
  }
}
