import random
import ./entries { Grant }
import ./samples { SmallWish, first_offer, id, slot }

fn wish(title: Str, choices: [Slot], after: RequestId? = none) -> Wish {
  Wish { title, choices: copy choices, after }
}

fn Node.book(edit self, wish_: Wish) -> List<Notice> { @learn(News { tentative: [@draft(wish_)] }) }

fn Node.hear_from(edit self, other: Node) -> List<Notice> {
  @learn(other.log.news_for(@log.summary()))
}

fn desk(name: Str) -> Node { Node.recover(name, :desk, []) }

fn hall_or_hut(title: Str) -> Wish { wish(title, [slot("hall", 9, 10), slot("hut", 9, 10)]) }

test "news displaces a tentative booking, and the office's order can bring it back" {
  var north = desk("north"), south = desk("south"), office = Node.recover("office", :office, [])
  expect north.book(hall_or_hut("sitting")) is [:accepted(_)]
  expect south.book(hall_or_hut("yoga")) is [:accepted(_)]
  expect office.hear_from(south) == []

  [:moved(displaced, from)] = south.hear_from(north) else panic("yoga should have moved")
  expect displaced.slot() == slot("hut", 9, 10) and from == slot("hall", 9, 10)
  expect first_offer(displaced.request) == from

  restored = Entry { ..displaced, grant: Grant { slot: slot("hall", 9, 10), step: 0 }, position: 0 }
  expect south.hear_from(office) == [:moved(restored, displaced.slot()), :confirmed(restored)]
  expect south.hear_from(office) == []
}

test "a confirmed booking doesn't yield to an older request that arrives late" {
  var north = desk("north"), office = Node.recover("office", :office, [])
  _ = north.book(hall_or_hut("sitting"))
  expect office.book(hall_or_hut("yoga")) is [:accepted(_), :confirmed(_)]
  _ = office.hear_from(north)
  expect office.schedule.entries.map(entry => (Text(entry.request.title()), entry.slot()))
    == [("yoga", slot("hall", 9, 10)), ("sitting", slot("hut", 9, 10))]
}

test "a desk refuses to follow a booking until it has heard of it" {
  var north = desk("north"), south = desk("south")
  _ = south.book(hall_or_hut("sitting"))
  talk = wish("talk", [slot("hall", 10, 11)], after: id(1, "south"))
  expect north.draft(talk) fails UnknownBooking {}
  _ = north.hear_from(south)
  expect first_offer(north.draft(talk)) == slot("hall", 10, 11)
}

test "a node recovers its schedule from its journal, and doesn't reuse an id" {
  var north = desk("north"), journal = List<News>()
  for title in ["sitting", "yoga", "tea"] {
    news = News { tentative: [north.draft(hall_or_hut(title))] }
    journal.push(news)
    _ = north.learn(news)
  }

  recovered = Node.recover("north", :desk, journal)
  expect recovered.schedule.entries == north.schedule.entries
  expect recovered.draft(hall_or_hut("talk")).id == id(4, "north")
}

type Source = desk | office | both

test "desks that hear the same news in different orders show the same schedule" (
  steps: List<(SmallWish, Source)>,
  seed: u8,
) {
  // Each request is made apart from the others, and the office hears of some.
  var office = Node.recover("office", :office, []), all_news = List<News>()
  for number, (small, source) in steps {
    news = News { tentative: [desk("desk {number}").draft(small.wish("request {number}", []))] }
    if source is :desk | :both { all_news.push(news) }
    if source is :office | :both {
      _ = office.learn(news)
      all_news.push(office.log.news_for(desk("new").log.summary()))
    }
  }

  var north = desk("north"), south = desk("south"), rng = random.new(seed)
  for news in all_news { _ = north.learn(news) }

  var jumbled = all_news + all_news
  rng.shuffle(edit jumbled)
  for news in jumbled { _ = south.learn(news) }

  expect north.schedule.entries.size == steps.size
  expect south.schedule.entries == north.schedule.entries
  expect south.log.confirmed == office.log.confirmed
}
