// A message on its way between two nodes, and why it's safe to take in whenever it arrives.
import ./logs { News, Summary, has_id }
import ./machines { Machine }
import ./priority { Priority }
import ./requests { Request }
import ./soundness { are_among, have_grown, official }

pub type Message = ask(Summary) | tell(News)
pub data Packet { from: Size, to: Size, message: Message, ticks_left: Size }

// However late a message arrives, it says nothing that isn't so.
pub spec fn Packet.is_sound(
  self,
  machines: [Machine],
  accepted: [Request],
  priorities: [Priority],
) -> Bool {
  match @message {
    :ask(summary) => @from < machines.size and machines[@from].saved.covers(summary)
    :tell(news) => can_take_in(machines, @to, news, accepted, priorities)
  }
}

// Whether the news is true, and joins on to what the machine at `at` has saved. It leaves no gap in
// the office's order, and brings no request ahead of one that has priority.
pub spec fn can_take_in(
  machines: [Machine],
  at: Size,
  news: News,
  accepted: [Request],
  priorities: [Priority],
) -> Bool {
  at < machines.size
    and news.agrees_with(official(machines))
    and are_among(news.tentative, accepted)
    and news.from <= machines[at].saved.confirmed.size
    and every pair in priorities { pair.travels_with(news, machines[at].saved) }
}

pub proof fn packets_stay_sound(
  packets: [Packet],
  before: [Machine],
  after: [Machine],
  accepted: [Request],
  priorities: [Priority],
) {
  require have_grown(before, after)
  require every packet in packets { packet.is_sound(before, accepted, priorities) }
  claim every packet in packets { packet.is_sound(after, accepted, priorities) }
}

// A request that's just been accepted is too new to be in any packet. `added` has the priorities
// over it.
pub proof fn accepting_leaves_packets_sound(
  packets: [Packet],
  machines: [Machine],
  accepted: [Request],
  priorities: [Priority],
  request: Request,
  added: [Priority],
) {
  require not has_id(accepted, request.id), every pair in added { pair.second == request.id }
  require every packet in packets { packet.is_sound(machines, accepted, priorities) }
  claim every packet in packets {
    packet.is_sound(machines, accepted + [request], priorities + added)
  }
}
