import random
import ./entries { Grant, Standing }
import ./model
import ./requests { Slot }
import ./samples { SmallWish, any_wish, first_offer, id, slot }

fn wish(title: Str, choices: [Slot], after: RequestId? = none) -> Wish {
  Wish { title, choices: copy choices, after }
}

fn Node.book(edit self, wish_: Wish) -> List<Notice> { @learn(News { tentative: [@draft(wish_)] }) }

fn Node.hear_from(edit self, other: Node) -> List<Notice> {
  @learn(other.log.news_for(@log.summary()))
}

fn desk(name: Str) -> Node { Node.new(name, :desk) }

fn hall_or_hut(title: Str) -> Wish { wish(title, [slot("hall", 9, 10), slot("hut", 9, 10)]) }

test "news displaces a tentative booking, and the office's order can bring it back" {
  var north = desk("north"), south = desk("south"), office = Node.new("office", :office)
  expect north.book(hall_or_hut("sitting")) is [:accepted(_)]
  expect south.book(hall_or_hut("yoga")) is [:accepted(_)]
  expect office.hear_from(south) == []

  [:changed(displaced, from)] = south.hear_from(north) else panic("yoga should have moved")
  expect displaced.slot() == slot("hut", 9, 10) and from == :placed(slot("hall", 9, 10))
  expect first_offer(displaced.request) == slot("hall", 9, 10)

  restored = Entry { ..displaced, grant: Grant { slot: slot("hall", 9, 10), step: 0 }, position: 0 }
  expect south.hear_from(office) == [:changed(restored, displaced.standing()), :confirmed(restored)]
  expect south.hear_from(office) == []
}

test "a confirmed booking doesn't yield to an older request that arrives late" {
  var north = desk("north"), office = Node.new("office", :office)
  _ = north.book(hall_or_hut("sitting"))
  expect office.book(hall_or_hut("yoga")) is [:accepted(_), :confirmed(_)]
  _ = office.hear_from(north)
  expect office.schedule.entries.map(entry => (Text(entry.request.title()), entry.slot()))
    == [("yoga", slot("hall", 9, 10)), ("sitting", slot("hut", 9, 10))]
}

test "a desk refuses to follow a booking until it has heard of it" {
  var north = desk("north"), south = desk("south")
  _ = south.book(hall_or_hut("sitting"))
  talk = wish("talk", [slot("hall", 10, 11)], after: id(1, "south"))
  expect north.draft(talk) fails UnknownBooking {}
  _ = north.hear_from(south)
  expect first_offer(north.draft(talk)) == slot("hall", 10, 11)
}

fn Node.cancel(edit self, title: Str) -> List<Notice> {
  booking =
    @schedule.entries.first_where(entry => entry.request.title() == title) else panic("unknown")
  @learn(News { tentative: [@draft_cancellation(booking.request.id, title)] })
}

fn gist(notices: [Notice]) -> List<(Text, Text, Standing)> {
  notices.map(notice => match notice {
    :accepted(entry) => (Text("accepted"), Text(entry.request.title()), entry.standing())
    :changed(entry, _) => (Text("changed"), Text(entry.request.title()), entry.standing())
    :confirmed(entry) => (Text("confirmed"), Text(entry.request.title()), entry.standing())
    :hopeless(entry, canceled) =>
      ("behind {canceled.request.title()}", Text(entry.request.title()), entry.standing())
  })
}

test "late news blocks a tentative cancellation, and undoes what came of it" {
  var north = desk("north"), office = Node.new("office", :office)
  nine = slot("hall", 9, 10)
  for title in ["sitting", "yoga"] { _ = north.book(wish(title, [nine])) }
  _ = office.hear_from(north)
  _ = north.hear_from(office)
  expect gist(north.cancel("sitting")) == [
    ("accepted", "sitting", :done),
    ("changed", "sitting", :canceled),
    ("changed", "yoga", :placed(nine)),
  ]

  expect not north.schedule.entries.any(entry => north.is_confirmed(entry))

  _ = office.book(wish("talk", [slot("hall", 10, 11)], after: id(1)))
  expect office.hear_from(north) == []
  expect gist(north.hear_from(office)) == [
    ("changed", "sitting", :blocked("talk")),
    ("confirmed", "sitting", :blocked("talk")),
    ("changed", "sitting", :placed(nine)),
    ("confirmed", "sitting", :placed(nine)),
    ("changed", "yoga", :unplaced),
    ("confirmed", "yoga", :unplaced),
  ]
}

test "a desk refuses to cancel a booking that it hasn't heard of" {
  expect desk("north").draft_cancellation(id(1, "south"), "sitting") fails UnknownBooking {}
}

test "a node recovers its schedule from its journal, and doesn't reuse an id" {
  var north = desk("north"), journal = List<News>()
  for title in ["sitting", "yoga", "tea"] {
    news = News { tentative: [north.draft(hall_or_hut(title))] }
    journal.push(news)
    _ = north.learn(news)
  }

  // It may have been checkpointed at any record.
  checkpointed = each(0..=3)
  var recovered = desk("north")
  recovered.catch_up(journal[..checkpointed], 0)
  recovered.catch_up(journal, checkpointed)
  expect recovered.schedule.entries == north.schedule.entries
  expect recovered.draft(hall_or_hut("talk")).id == id(4, "north")
}

type Source = desk | office | both

test "desks that hear the same news in different orders show the same schedule" (
  steps: List<(SmallWish, Source)>,
  seed: u8,
) {
  // Each request is made apart from the others, and the office hears of some.
  var office = Node.new("office", :office), all_news = List<News>()
  for number, (small, source) in steps {
    news = News { tentative: [desk("desk {number}").draft(small.wish("request {number}", []))] }
    if source is :desk | :both { all_news.push(news) }
    if source is :office | :both {
      _ = office.learn(news)
      all_news.push(office.log.news_for(desk("new").log.summary()))
    }
  }

  var north = desk("north"), south = desk("south"), rng = random.new(seed)
  for news in all_news { _ = north.learn(news) }

  var jumbled = all_news + all_news
  rng.shuffle(edit jumbled)
  for news in jumbled { _ = south.learn(news) }

  expect north.schedule.entries.size == steps.size
  expect south.schedule.entries == north.schedule.entries
  expect south.log.confirmed == office.log.confirmed
}

// The notices that NOTES.md calls for, from the model's rows before and after a piece of news.
fn notices_due(was: Node, node: Node) -> List<(Text, Text, Standing)> {
  before = model.run(was.log.confirmed + was.log.tentative)
  rows = model.run(node.log.confirmed + node.log.tentative)
  own = rows.filter(row => row.request.id.desk.value == node.name)
  var due = List<(Text, Text, Standing)>()
  for row in own.sorted_by(each => not each.request.is_cancellation()) {
    title = row.request.title()
    earlier = before.first_where(other => other.request == row.request)
    has_changed = earlier?.standing != row.standing
    if has_changed {
      due.push((if earlier is none { "accepted" } else { "changed" }, title, row.standing))
    }

    was_confirmed = earlier is some(other) and other.is_confirmed(was.log.confirmed.size)
    if row.is_confirmed(node.log.confirmed.size) and (has_changed or not was_confirmed) {
      due.push(("confirmed", title, row.standing))
    }

    was_hopeless =
      earlier is some(other) and other.hopeless_cause(before, was.log.confirmed.size) is not none
    if row.hopeless_cause(rows, node.log.confirmed.size) is some(canceled) and not was_hopeless {
      due.push(("behind {canceled}", title, row.standing))
    }
  }

  due
}

test "each piece of news gives just the notices that are due, in order" (seed: u16) {
  var nodes: List<Node> = [Node.new("office", :office), desk("north"), desk("south")]
  var rng = random.new(seed)
  for number in 0..80 {
    (at, other) = (rng.below(3), copy nodes[rng.below(3)])
    was = copy nodes[at]
    known = (was.log.confirmed + was.log.tentative).filter(request => not request.is_cancellation())
    notices = match rng.below(10) {
      0..=3 => nodes[at].book(any_wish(edit rng).wish("request {number}", known))
      4..=6 if rng.choice(known) is some(booking) => nodes[at].cancel(booking.title())
      else => nodes[at].hear_from(other)
    }

    expect gist(notices) == notices_due(was, nodes[at])
  }
}
