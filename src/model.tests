// A slow model of placing, written from SPEC.md: a wall chart with a box for each room and hour.
// It's only right for slots of whole hours.
import ./requests { Request, RequestId, Slot }
import ./samples

fn boxes(slot: Slot) -> List<(Text, Int)> {
  var found = List<(Text, Int)>()
  for hour in slot.start.seconds() / 3600..slot.end.seconds() / 3600 {
    found.push((slot.room, hour))
  }

  found
}

pub fn slots_for(order: [Request]) -> List<Slot?> {
  var chart = Set<(Text, Int)>(), ends = Map<RequestId, Moment>(), slots = List<Slot?>()
  for request in order {
    wish = samples.wish_of(request)
    usable = wish.choices.filter(choice => {
      if wish.after is some(id) {
        end = ends.get(id) else return false
        if choice.start < end { return false }
      }

      boxes(choice).all(box => not chart.has(box))
    })

    if usable.first() is some(best) {
      chart.extend(boxes(best))
      ends[request.id] = best.end
    }

    slots.push(usable.first())
  }

  slots
}
