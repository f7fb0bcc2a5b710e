// A slow model of running an order, written from SPEC.md and the rules in NOTES.md: a wall chart
// with a box for each room and hour. It's only right for slots of whole hours.
import ./entries { Standing }
import ./requests { Request, RequestId, Slot, Wish }
import ./samples { wish_of }

pub data Row {
  request: Request,
  standing: Standing = :unplaced,
  needs: List<Size>,  // It's confirmed once the requests at all these positions are.
}

type Wall { rows: List<Row> = [], chart: Map<(Text, Int), Size> = Map() }

fn boxes(slot: Slot) -> List<(Text, Int)> {
  var found = List<(Text, Int)>()
  for hour in slot.start.seconds() / 3600..slot.end.seconds() / 3600 {
    found.push((slot.room, hour))
  }

  found
}

fn Wall.is_usable(self, wish: Wish, choice: Slot) -> Bool {
  if wish.after is some(id) {
    some(:placed(followed)) =
      @rows.first_where(row => row.request.id == id)?.standing else return false
    if choice.start < followed.end { return false }
  }

  boxes(choice).all(box => not @chart.has(box))
}

fn Wall.try_to_place(edit self, at: Size) {
  wish = wish_of(@rows[at].request)
  best = wish.choices.first_where(choice => @is_usable(wish, choice)) else return
  for box in boxes(best) { @chart[box] = at }
  @rows[at].standing = :placed(best)
}

fn Wall.cancel(edit self, id: RequestId, step: Size) -> Standing {
  for row in @rows {
    if row.standing is :placed(_) and wish_of(row.request).after == id {
      return :blocked(wish_of(row.request).title)
    }
  }

  at = @rows.find_where(row => row.request.id == id)
    else panic("a booking comes before its cancellation")
  if @rows[at].standing is :canceled { return :done }
  @rows[at].standing = :canceled
  @rows[at].needs.push(step)
  @chart.retain((_, holder) => holder != at)
  for waiting in 0..@rows.size {
    if @rows[waiting].standing is not :unplaced { continue }
    @try_to_place(waiting)
    if @rows[waiting].standing is :placed(_) { @rows[waiting].needs.push(step) }
  }

  :done
}

// Returns a row for each request, including the cancellations.
pub fn run(order: [Request]) -> List<Row> {
  var wall = Wall {}
  for step, request in order {
    match request.action {
      :book(_, _) => {
        wall.rows.push(Row { request, needs: [step] })
        wall.try_to_place(step)
      }
      :cancel(id, _) => {
        outcome = wall.cancel(id, step)
        wall.rows.push(Row { request, standing: outcome, needs: [step] })
      }
    }
  }

  wall.rows
}
