// Reads and writes a slot, as in "hall 2027-03-01 09:00 to 10:00". If it ends on another day, that
// day's date comes after "to". Times are the center's wall clock, with no time zone.
import time
import ./requests { Slot }

pub table SlotProblem | message: Str {
  bad_form            | "a choice should look like `hall 2027-03-01 09:00 to 10:00`"
  bad_date            | "a date should be a real one, written like 2027-03-01"
  bad_time            | "a time should be from 00:00 to 23:59"
  backward            | "a choice has to end after it starts (for another day, put a date after `to`)"
}

pub fn parse(text: Str) -> Slot {
  (room, start, end) = match text.words().list() {
    [room, day, from, "to", to] => (room, moment(day, from), moment(day, to))
    [room, day, from, "to", last_day, to] => (room, moment(day, from), moment(last_day, to))
    else => fail SlotProblem.bad_form
  }

  if end <= start { fail SlotProblem.backward }
  Slot { room, start, end }
}

fn moment(day: Str, clock: Str) -> Moment {
  date = time.Date.parse(day) else fail SlotProblem.bad_date
  date.at(time_of_day(clock) else fail SlotProblem.bad_time)
}

fn time_of_day(clock: Str) -> time.TimeOfDay? {
  (hours, some(minutes)) = clock.cut(':') else return none
  if hours.size > 2 or minutes.size != 2 { return none }
  time.TimeOfDay.of(try hours.parse_digits(10), try minutes.parse_digits(10), 0)
}

pub fn format(slot: Slot) -> Text {
  (first_day, last_day) = (time.date(slot.start), time.date(slot.end))
  end_date = if last_day == first_day { "" } else { "{last_day} " }
  "{slot.room} {first_day} {clock_text(slot.start)} to {end_date}{clock_text(slot.end)}"
}

fn clock_text(at: Moment) -> Text {
  clock = time.time_of_day(at)
  "{clock.hour.zero_pad(2)}:{clock.minute.zero_pad(2)}"
}

expect format(parse(" hall 2027-03-01  9:05 to 10:00")) == "hall 2027-03-01 09:05 to 10:00"
expect parse("hall 2027-03-01 09:00 10:00") fails :bad_form
expect parse("hall 2027-02-29 09:00 to 10:00") fails :bad_date
expect parse("hall 2027-03-01 09:00 to 24:00") fails :bad_time
expect parse("hall 2027-03-01 09:00 to 09:00") fails :backward
expect parse("hall 2027-03-01 22:00 to 06:00") fails :backward

test "the longest slot reads back" {
  text = "hut 0000-01-01 00:00 to 9999-12-31 23:59"
  expect format(parse(text)) == text
}

test "any slot of whole minutes reads back" (start: u32, minutes: u16) {
  from = Moment.epoch() + 1m * Int(start / 2)
  slot = Slot { room: "hall", start: from, end: from + 1m * (Int(minutes) + 1) }
  expect parse(format(slot)) == slot
}
