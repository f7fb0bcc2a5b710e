// The links, and the messages that cross them. In each tick, every node sends its summary to each
// neighbor, who answers with whatever that node lacks. Nothing is acknowledged: if either message
// is lost, the next tick asks again.
part of networks

pub fn Network.link(edit self, a: Size, b: Size) { @links.extend([(a, b), (b, a)]) }

pub fn Network.cut(edit self, a: Size, b: Size) {
  @links.retain(link => link != (a, b) and link != (b, a))
}

fn Network.ask_neighbors(edit self) {
  for (from, to) in @links.keys() {
    if @machines[from].node() is some(node) { @send(from, to, :ask(node.log.summary())) }
  }
}

fn Network.send(edit self, from: Size, to: Size, message: Message) {
  proved require Packet { from, to, message, ticks_left: 0 }.is_sound(
    @machines, @accepted, @priorities,
  )
  claim @in_flight.last() is some(sent)
    and sent.from == from
    and sent.to == to
    and identical(sent.message, message)

  copies = if @happens(@faults.duplicate) { 2 } else { 1 }
  @traffic.sent += 1
  @traffic.duplicated += copies - 1
  for _ in 0..copies {
    @in_flight.push(Packet { from, to, message, ticks_left: @rng.between(0, @faults.delay) })
  }
}

fn Network.deliver_what_is_due(edit self) {
  on_the_way = replace(edit @in_flight, [])
  for packet in on_the_way {
    invariant every waiting in on_the_way { waiting.is_sound(@machines, @accepted, @priorities) }

    if packet.ticks_left == 0 {
      spec before = @machines
      @deliver(packet)
      proof packets_stay_sound(on_the_way, before, @machines, @accepted, @priorities)
    } else {
      @in_flight.push(Packet { ..packet, ticks_left: packet.ticks_left - 1 })
    }
  }
}

fn Network.deliver(edit self, packet: Packet) {
  proved require packet.is_sound(@machines, @accepted, @priorities)

  // Unless there's a fault, a node answers in full, and takes in the whole of an answer.
  claim if (old self).must_deliver(packet) {
    match packet.message {
      :ask(summary) => @has_answered(packet, summary)
      :tell(news) => @machines[packet.to].saved.results_from((old @machines)[packet.to].saved, news)
    }
  }

  gets_through = @links.has((packet.from, packet.to)) and not @happens(@faults.loss)
  if gets_through and @machines[packet.to].node() is some(node) {
    match packet.message {
      :ask(summary) => {
        news = node.log.news_for(summary)
        proof priority.answer_keeps(
          @priorities,
          news,
          node.log,
          @machines[packet.from].saved,
          summary,
          official(@machines),
        )
        if not news.is_empty() { @send(packet.to, packet.from, :tell(news)) }
      }
      :tell(news) => @take_in(packet.to, news)
    }
  } else {
    @traffic.lost += 1
  }
}

spec fn Network.must_deliver(self, packet: Packet) -> Bool {
  @links.has((packet.from, packet.to))
    and @faults.loss == 0
    and @faults.crash == 0
    and @machines.get(packet.to)?.node() is not none
}

// Whether the asker already had all that its neighbor has, or else the rest has just been sent.
spec fn Network.has_answered(self, question: Packet, summary: Summary) -> Bool {
  log = @machines[question.to].saved
  lacks_nothing = log.confirmed.size <= summary.confirmed
    and every request in log.tentative { summary.tentative.has(request.id) }
  lacks_nothing
    or (@in_flight.last() is some(answer)
      and answer.from == question.to
      and answer.to == question.from
      and answer.message is :tell(news)
      and news.answers(summary, log))
}

// A node saves a neighbor's answer, unless it crashes first.
fn Network.take_in(edit self, at: Size, take news: News) {
  proved require can_take_in(@machines, at, news, @accepted, @priorities)
  claim if old @faults.crash == 0 {
    @machines[at].saved.results_from((old @machines)[at].saved, old news)
  }

  luck = @draw_luck()
  if luck is not :crash_before {
    spec before = @machines
    spec heard = news
    @machines[at].save(news)
    proof priority.saving_keeps(@priorities, before, at, heard, @machines)
    proof packets_stay_sound(@in_flight, before, @machines, @accepted, @priorities)
  }

  @crash_or_announce(at, luck)
}
