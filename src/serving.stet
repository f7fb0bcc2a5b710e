// How a desk serves a teacher, and what it takes for a request to be accepted.
part of networks

// A teacher comes to a desk.
pub fn Network.serve(edit self, at: Size, errand: Errand) {
  // Either the teacher is refused, and no node saves anything, or this one request is accepted, as
  // this desk's own. Even if it's a retry, it goes behind all that the desk has heard of.
  claim if @accepted == old @accepted {
    @events.last()?.what is some(:refused(refused, _))
      and refused == errand
      and have_saved_nothing(old @machines, @machines)
  } else {
    adds_request(old @accepted, @accepted, errand)
      and @accepted.last()?.id.desk.value == @machines[at].name
      and @puts_newest_behind((old @machines)[at])
  }

  // Nobody is refused without a reason, and having been refused before isn't one.
  claim if (old self).must_accept(at, errand) { @accepted != old @accepted }

  node = @machines[at].node() else return @record(at, :refused(errand, :desk_is_down))
  request = errand.draft(node, @ids_by_title) catch refusal {
    return @record(at, :refused(errand, refusal))
  }

  if not @accept(at, request) { @record(at, :refused(errand, :crashed_before_saving)) }
}

// A desk accepts a request by saving it. Returns true if it did, even if it then crashed.
fn Network.accept(edit self, at: Size, request: Request) -> Bool {
  proved require at < @machines.size and is_new_at(@machines[at], request)
  proved require request.is_cancellation() or not @ids_by_title.has(request.title())
  claim if result {
    @accepted == old @accepted + [request] and @puts_newest_behind((old @machines)[at])
  } else {
    @accepted == old @accepted and have_saved_nothing(old @machines, @machines)
  }

  claim if old @faults.crash == 0 { result }

  luck = @draw_luck()
  is_saved = luck is not :crash_before
  if is_saved {
    spec news = News { tentative: [request] }
    spec before = @machines
    spec added = priorities_over(request.id, before[at].saved)
    prove not has_id(@accepted, request.id)
    prove every pair in @priorities + added { pair.is_kept_by(before) }
    prove every pair in @priorities + added { pair.travels_with(news, before[at].saved) }
    @machines[at].save(News { tentative: [request] })
    proof priority.saving_keeps(@priorities + added, before, at, news, @machines)
    proof packets_stay_sound(@in_flight, before, @machines, @accepted, @priorities)
    proof accepting_leaves_packets_sound(
      @in_flight, @machines, @accepted, @priorities, request, added,
    )
    @priorities = proof_only(@priorities + added)
    @accepted = proof_only(@accepted + [request])
    if not request.is_cancellation() { @ids_by_title[request.title()] = request.id }
  }

  @crash_or_announce(at, luck)
  is_saved
}

// Whether the desk is up and won't crash, it has heard of any booking to follow or cancel, and no
// desk has accepted the title that's to be booked.
spec fn Network.must_accept(self, at: Size, errand: Errand) -> Bool {
  node = @machines.get(at)?.node() else return false
  @faults.crash == 0 and match errand {
    :book(booking) | :retry(booking) => {
      (if booking.after is some(other) { @is_known_at(node, other) })
        and every request in @accepted {
          request.is_cancellation() or request.title() != booking.title
        }
    }
    :cancel(title) => @is_known_at(node, title)
  }
}

spec fn Network.is_known_at(self, node: Node, title: Str) -> Bool {
  @ids_by_title.get(title) is some(id) and node.log.knows(id)
}

// Whether each request that the machine has heard of has priority over the last to be accepted.
spec fn Network.puts_newest_behind(self, machine: Machine) -> Bool {
  newest = @accepted.last() else return false
  every first: RequestId {
    if machine.saved.knows(first) { @priorities.has(Priority { first, second: newest.id }) }
  }
}
