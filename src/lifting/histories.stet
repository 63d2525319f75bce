// Finds a lift's history. A lift is known by its number, and only the first four functions here
// know that this is its place in `histories`, counting from 1.
part of register

fn Register.history(self, number: Int) -> edit History { @histories[number - 1] }

// The number that a new lift gets.
fn Register.next_number(self) -> Int { @histories.size + 1 }

// The number of the newest lift that's wanted.
fn Register.find_newest(self, is_wanted: fn(History) -> Bool) -> Int? {
  (try @histories.find_last_where(is_wanted)) + 1
}

fn Register.record(edit self, number: Int, take history: History) {
  proved require 1 <= number <= @histories.size + 1
  claim @histories.size == max(old @histories.size, number)
  claim numbered(@histories, number) == old history
  claim changes_only(old @histories, @histories, number)

  if number == @next_number() { @histories.push(history) } else { @histories[number - 1] = history }
}

// The requester's lift that has the closest of the messages that this one refers to.
fn Register.find_replied_to(self, envelope: Envelope) -> Int? {
  claim if result is some(number) {
    numbered(@histories, number) is some(lift) and lift.is_replied_to(envelope)
  } else {
    every lift in @histories { not lift.is_replied_to(envelope) }
  }

  // A sender can list any number of ids, so only one that's known is looked for.
  requester = envelope.requester
  known = @known_ids(requester, envelope.refers_to)
  for id in envelope.refers_to {
    if not known.has(id) { continue }
    found = @find_newest(lift => lift.requester == requester and lift.ids.has(id))
    if found is not none { return found }
  }

  none
}

// Those of the ids that belong to one of the requester's lifts.
fn Register.known_ids(self, requester: Text, refers_to: [Text]) -> Set<Text> {
  claim every lift in @histories {
    every id in lift.ids {
      if lift.requester == requester and refers_to.has(id) { result.has(id) }
    }
  }

  var known = Set<Text>()
  if refers_to.is_empty() { return known }
  wanted = Set.of(refers_to)
  for lift in @histories {
    if lift.requester != requester { continue }
    for id in lift.ids {
      if wanted.has(id) { _ = known.add(id) }
    }
  }

  known
}

// The requester's newest lift with the request's load on that day.
fn Register.find_named(self, request: Request, date: Date) -> Int? {
  claim if result is some(number) {
    numbered(@histories, number) is some(lift) and lift.has_load_and_day(request, date)
  } else {
    every lift in @histories { not lift.has_load_and_day(request, date) }
  }

  requester = request.envelope.requester
  load_key = sites.name_key(request.load)
  @find_newest(lift => {
    lift.date == date and lift.load_key == load_key and lift.requester == requester
  })
}

// Whether the requester has the request's load booked, and not yet begun, on any day.
fn Register.has_load_to_come(self, now: Now, request: Request) -> Bool {
  claim result == any number in 1..@histories.size + 1 { @is_load_to_come(now, request, number) }

  load_key = sites.name_key(request.load)
  for number in 1..@next_number() {
    lift = @history(number)
    if lift.load_key != load_key or lift.requester != request.envelope.requester { continue }
    for booking in @schedule.on(lift.date).bookings {
      if booking.tag.number == number
          and not booking.is_hold()
          and not now.is_after(lift.date, booking.span.start) {
        return true
      }
    }
  }

  false
}
