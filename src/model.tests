// A slow model of running an order, written from SPEC.md and the rules in NOTES.md: a wall chart
// with a box for each room and hour. It's only right for slots of whole hours.
import ./entries { Standing }
import ./requests { Request, RequestId, Slot, Wish }
import ./samples { wish_of }

pub data Row {
  request: Request,
  standing: Standing = :unplaced,
  needs: List<Size>,                // It's confirmed once the requests at all these positions are.
  missed: List<(Slot, Text)> = [],  // Each better choice, and what was in its way at the last try.
}

pub fn Row.is_confirmed(self, confirmed: Size) -> Bool { @needs.all(at => at < confirmed) }

type Wall {
  rows: List<Row> = [],
  chart: Map<(Text, Int), Size> = Map(),  // The row that has each box.
  placed: List<Size> = [],  // The rows that have been placed, in the order that they were.
}

fn boxes(slot: Slot) -> List<(Text, Int)> {
  var found = List<(Text, Int)>()
  for hour in slot.start.seconds() / 3600..slot.end.seconds() / 3600 {
    found.push((slot.room, hour))
  }

  found
}

fn Wall.objection(self, wish: Wish, choice: Slot) -> Text? {
  if wish.after is some(id) {
    followed =
      @rows.first_where(row => row.request.id == id) else panic("a sitting comes before its talk")
    title = followed.request.title()
    match followed.standing {
      :placed(slot) => if choice.start < slot.end { return "{title} isn't over" }
      :canceled => return "{title} is canceled"
      else => return "{title} is unplaced"
    }
  }

  holders = boxes(choice).filter_map(box => @chart.get(box))
  last = try @placed.last_where(row => holders.has(row))
  "taken by {@rows[last].request.title()}"
}

fn Wall.try_to_place(edit self, at: Size) {
  wish = wish_of(@rows[at].request)
  @rows[at].missed = []
  for choice in wish.choices {
    if @objection(wish, choice) is some(reason) {
      @rows[at].missed.push((choice, reason))
      continue
    }

    for box in boxes(choice) { @chart[box] = at }
    @rows[at].standing = :placed(choice)
    @placed.push(at)
    return
  }
}

fn Wall.cancel(edit self, id: RequestId, step: Size) -> Standing {
  for row in @rows {
    if row.standing is :placed(_) and wish_of(row.request).after == id {
      return :blocked(wish_of(row.request).title)
    }
  }

  at = @rows.find_where(row => row.request.id == id)
    else panic("a booking comes before its cancellation")
  if @rows[at].standing is :canceled { return :done }
  @rows[at].standing = :canceled
  @rows[at].needs.push(step)
  @rows[at].missed = []
  @chart.retain((_, holder) => holder != at)
  for waiting in 0..@rows.size {
    if @rows[waiting].standing is not :unplaced { continue }
    @try_to_place(waiting)
    if @rows[waiting].standing is :placed(_) { @rows[waiting].needs.push(step) }
  }

  :done
}

// Returns a row for each request, including the cancellations.
pub fn run(order: [Request]) -> List<Row> {
  var wall = Wall {}
  for step, request in order {
    match request.action {
      :book(_, _) => {
        wall.rows.push(Row { request, needs: [step] })
        wall.try_to_place(step)
      }
      :cancel(id, _) => {
        outcome = wall.cancel(id, step)
        wall.rows.push(Row { request, standing: outcome, needs: [step] })
      }
    }
  }

  wall.rows
}

// If the row is unplaced, the title of the nearest booking that it follows, directly or through a
// chain, and that's confirmed as canceled.
pub fn Row.hopeless_cause(self, rows: [Row], confirmed: Size) -> Text? {
  if @standing is not :unplaced { return none }
  var after = wish_of(@request).after
  while rows.first_where(row => row.request.id == after) is some(followed) {
    if followed.standing is :canceled and followed.is_confirmed(confirmed) {
      return Text(followed.request.title())
    }

    after = wish_of(followed.request).after
  }

  none
}
