import random
import ./samples { at, date, hours, three_cranes }

const thursday = "2027-01-07"
const friday = "2027-01-08"

// Only TC1 can make these lifts.
fn request(
  requester: Str,
  load: Str,
  window: Str,
  on: Str = thursday,
  load_kg: Int = 1000,
) -> Request {
  wish = Wish {
    load_kg,
    pick_up: at(10, 0),
    set_down: at(0, 10),
    date: date(on),
    window: hours(window),
  }

  Request { envelope: Envelope { requester }, load, wish }
}

fn Request.with_ids(self, own_ids: [Text] = [], refers_to: [Text] = []) -> Request {
  Request { ..self, envelope: Envelope { ..@envelope, own_ids, refers_to } }
}

fn Register.ask(edit self, asked: Request, minute: Int = 0) {
  _ = @handle(three_cranes(), Now { date: date(thursday), minute }, asked)
}

fn Register.listing(self, on: Str = thursday) -> Text {
  bookings = @schedule.on(date(on)).bookings.sorted_by(booking => booking.span.start)
  bookings.map(booking => "{booking.span} {booking.tag.requester} {booking.tag.number}").join(", ")
}

test "the same load on the same day supersedes, and may overlap its own old slot" {
  var register = Register.new()
  register.ask(request("ann", "Rebar cage", "9:00-9:30"))
  register.ask(request("ann", "rebar  CAGE", "9:15-9:45"))
  expect register.listing() == "09:15-09:45 ann 1"
}

test "another load, day or requester is another lift" {
  var register = Register.new()
  register.ask(request("ann", "Rebar", "9:00-12:00").with_ids(own_ids: ["a1"]))
  register.ask(request("ann", "Mesh", "9:00-12:00"))
  register.ask(request("ann", "Rebar", "9:00-12:00", on: friday))
  register.ask(request("bob", "Rebar", "9:00-12:00").with_ids(refers_to: ["a1"]))
  expect register.listing() == "09:00-09:30 ann 1, 09:30-10:00 ann 2, 10:00-10:30 bob 4"
  expect register.listing(friday) == "09:00-09:30 ann 3"
}

test "a reference to any earlier version can change the load and the day" {
  var register = Register.new()
  register.ask(request("ann", "Rebar", "9:00-12:00").with_ids(own_ids: ["a1"]))
  register.ask(request("ann", "Mesh", "9:00-12:00", on: friday).with_ids(["a2"], ["other", "a1"]))
  expect (register.listing(), register.listing(friday)) == ("", "09:00-09:30 ann 1")

  register.ask(request("ann", "Ply", "13:00-14:00").with_ids(refers_to: [each("a1", "a2")]))
  expect (register.listing(), register.listing(friday)) == ("13:00-13:30 ann 1", "")
}

test "a reply amends the lift that it answers, and spares another with its new load and day" {
  var register = Register.new()
  register.ask(request("ann", "Rebar", "9:00-12:00").with_ids(own_ids: ["a1"]))
  register.ask(request("ann", "Rebar", "9:00-12:00", on: friday))
  register.ask(request("ann", "Rebar", "9:00-12:00", on: friday).with_ids(refers_to: ["a1"]))
  expect register.listing() == ""
  expect register.listing(friday) == "09:00-09:30 ann 2, 09:30-10:00 ann 1"
}

test "a reply with no day may take the name of another day's lift once that has begun" {
  var register = Register.new()
  register.ask(request("ann", "Rebar", "9:00-12:00"))
  register.ask(request("ann", "Mesh", "9:00-12:00", on: friday).with_ids(own_ids: ["a2"]))
  rebar = request("ann", "Rebar", "13:00-14:00")
  renaming =
    Request { ..rebar, wish: Wish { ..rebar.wish, date: none } }.with_ids(refers_to: ["a2"])
  expect register.ask(renaming, minute: 9 * 60) fails Doubt.mixed_up

  register.ask(renaming, minute: 9 * 60 + 1)
  expect register.listing(friday) == "13:00-13:30 ann 2"
}

test "a repeat keeps its time, even when an earlier one has come free" {
  var register = Register.new()
  register.ask(request("bob", "Ply", "9:00-9:30"))
  register.ask(request("ann", "Rebar", "9:00-12:00"))
  register.ask(request("bob", "Ply", "14:00-15:00"))
  register.ask(request("ann", "Rebar", "9:00-12:00"))
  expect register.listing() == "09:30-10:00 ann 2, 14:00-14:30 bob 1"
}

test "an amendment that has outgrown its old slot gets another in its window" {
  var register = Register.new()
  rebar = request("ann", "Rebar", "9:00-12:00")
  register.ask(rebar)
  register.ask(request("bob", "Ply", "9:00-12:00"))
  register.ask(Request { ..rebar, wish: Wish { ..rebar.wish, minutes: 31 } })
  expect register.listing() == "09:30-10:00 bob 2, 10:00-10:31 ann 1"
}

test "a load that turns out too heavy loses its booking" {
  var register = Register.new()
  register.ask(request("ann", "Rebar", "9:00-12:00"))
  register.ask(request("ann", "Rebar", "9:00-12:00", load_kg: 9000))
  expect register.listing() == ""
}

test "a lift that has begun keeps its slot, and the new version can still be amended" {
  var register = Register.new()
  register.ask(request("ann", "Rebar", "9:00-12:00"))
  register.ask(request("ann", "Rebar", "9:00-12:00"), minute: 9 * 60)
  expect register.listing() == "09:00-09:30 ann 1"

  register.ask(request("ann", "Rebar", "9:00-12:00"), minute: 9 * 60 + 1)
  expect register.listing() == "09:00-09:30 ann 1"

  register.ask(request("ann", "Rebar", "9:01-12:00"), minute: 9 * 60 + 1)
  expect register.listing() == "09:00-09:30 ann 1, 09:30-10:00 ann 1"

  register.ask(request("ann", "Rebar", "11:00-12:00"), minute: 9 * 60 + 2)
  expect register.listing() == "09:00-09:30 ann 1, 11:00-11:30 ann 1"
}

test "a lift from an older diary hands on the terms of its latest booking, on whichever day" {
  var register = Register.new()
  rebar = request("ann", "Rebar", "9:00-12:00").with_ids(own_ids: ["a1"], refers_to: ["a1"])
  register.ask(Request { ..rebar, wish: Wish { ..rebar.wish, rigging_kg: 200, minutes: 10 } })
  register.ask(
    Request { ..rebar, wish: Wish { ..rebar.wish, rigging_kg: 800, minutes: 20 } },
    minute: 9 * 60 + 1,
  )
  register.ask(
    Request { ..rebar, wish: Wish { ..rebar.wish, load_kg: 9000, date: date(friday) } },
    minute: 10 * 60,
  )
  register.histories[0].terms = none
  later = Request { ..rebar, wish: Wish { ..rebar.wish, window: hours("10:00-12:00") } }
  :decided(decision) = register.handle(
    three_cranes(),
    Now { date: date(thursday), minute: 10 * 60 },
    later,
  ) else panic("it's no repeat")
  expect decision.job.lift.rigging_kg == 800 and decision.job.minutes == 20
}

// The rules in README.md and NOTES.md for one crane, on plain lists. Times are minutes since 1970.
type Model {
  versions: List<Version> = [],
  held: List<Held> = [],
  messages: List<Message> = [],
  offers: List<OpenOffer> = [],
  sources: List<(Held, Request)> = [],  // the request that got each booking that stands
}

data Message { id: Text, number: Int, requester: Text }

data OpenOffer { number: Int, request_id: Text, start: Int }

data Version { number: Int, asked: Request, date: Date, minutes: Int }

// A booking, or with a deadline a hold.
data Held { number: Int, requester: Text, load: Text, start: Int, end: Int, deadline: Int? = none }

fn minutes_since_1970(day: Date, minute: Int) -> Int { day.number * 1440 + minute }

// The latest version of each of the requester's lifts.
fn Model.lifts_of(self, requester: Str) -> List<Version> {
  Map
    .of(@versions, version => (version.number, version))
    .values()
    .filter(version => version.asked.envelope.requester == requester)
}

fn Model.closest(self, requester: Str, refers_to: [Text]) -> Message? {
  theirs = @messages.filter(message => message.requester == requester)
  refers_to.flat_map(id => theirs.filter(message => message.id == id)).first()
}

fn Model.latest(self, number: Int) -> Version {
  @versions.last_where(version => version.number == number) else panic("a lift has a version")
}

fn Model.replied_to(self, asked: Request) -> Version? {
  @latest((try @closest(asked.envelope.requester, asked.envelope.refers_to)).number)
}

fn Model.got_by(self, asked: Request, day: Date) -> List<Held> {
  @sources.filter_map(((held, source)) => {
    is_same = (source.envelope.requester, source.load) == (asked.envelope.requester, asked.load)
      and Wish { ..source.wish, date: none } == Wish { ..asked.wish, date: none }
    if is_same and @held.has(held) and held.start / 1440 == day.number { held } else { none }
  })
}

fn Model.is_repeat(self, version: Version, now: Int) -> Bool {
  (asked, day) = (version.asked, version.date)
  @held.any(held => {
    is_alike = held.load == asked.load
      and held.end - held.start == version.minutes
      and minutes_since_1970(day, asked.wish.window.start) <= held.start
      and held.end <= minutes_since_1970(day, asked.wish.window.end)
    held.number == version.number
      and held.deadline is none
      and held.start < now
      and (is_alike or @got_by(asked, day).has(held))
  })
}

// None if it replies to one lift but names another.
fn Model.version_for(self, asked: Request, clock: Now) -> Version? {
  parent = @replied_to(asked)
  day = asked.wish.date else parent?.date else clock.date
  same = @lifts_of(asked.envelope.requester)
    .filter(lift => lift.asked.load == asked.load and lift.date == day)
  is_to_come = @held.any(held => {
    (held.requester, held.load) == (asked.envelope.requester, asked.load)
      and held.deadline is none
      and held.start >= minutes_since_1970(clock.date, clock.minute)
  })

  names_another = not same.is_empty() or (asked.wish.date is none and is_to_come)
  if parent is some(lift) and lift.asked.load != asked.load and names_another { return none }
  again = @got_by(asked, day).first().map(held => @latest(held.number))
  earlier: Version? = parent else again else same.max_by(lift => lift.number)
  number = earlier?.number else ((@versions.map(version => version.number).max() else 0) + 1)
  Version { number, asked, date: day, minutes: asked.wish.minutes else earlier?.minutes else 30 }
}

fn Model.close_offer(edit self, message: Message) {
  @messages.push(message)
  @offers.retain(offer => offer.number != message.number)
  @held.retain(held => held.number != message.number or held.deadline is none)
}

fn Model.free_starts(
  self,
  day: Date,
  window: Span,
  minutes: Int,
  site: Site,
  now: Int,
) -> List<Int> {
  (opens, closes) = (max(window.start, site.hours.start), min(window.end, site.hours.end))
  var starts = List<Int>()
  for minute in opens..=closes - minutes {
    start = minutes_since_1970(day, minute)
    if start >= now and @held.all(held => held.end <= start or start + minutes <= held.start) {
      starts.push(start)
    }
  }

  starts
}

fn Model.offer(edit self, version: Version, site: Site, now: Int) {
  (number, asked, minutes) = (version.number, version.asked, version.minutes)
  for day in version.date.number..version.date.number + 100 {
    start = @free_starts(Date { number: day }, site.hours, minutes, site, now)
        .first_where(free => free - now >= site.notice_minutes)
      else continue
    @offers.push(OpenOffer { number, request_id: asked.envelope.own_ids[0], start })
    if site.hold_minutes == 0 { return }
    (end, deadline) = (start + minutes, min(now + site.hold_minutes, start))
    @held.push(Held {
      number,
      requester: asked.envelope.requester,
      load: asked.load,
      start,
      end,
      deadline,
    })

    return
  }
}

fn Model.ask(edit self, asked: Request, site: Site, clock: Now) {
  version = @version_for(asked, clock) else return
  if @is_repeat(version, minutes_since_1970(clock.date, clock.minute)) {
    @messages.push(Message {
      id: asked.envelope.own_ids[0],
      number: version.number,
      requester: asked.envelope.requester,
    })
  } else {
    @add(version, site, clock)
    booked = @held.filter(
      held => held.number == version.number
        and held.deadline is none
        and held.start >= minutes_since_1970(clock.date, clock.minute)
    )
    @sources += booked.map(held => (held, asked))
  }
}

fn Model.add(edit self, version: Version, site: Site, clock: Now) {
  asked = version.asked
  offered = @offers
    .first_where(offer => offer.number == version.number)
    .map(offer => { (offer.start, offer.start + @latest(offer.number).minutes) })

  @close_offer(Message {
    id: asked.envelope.own_ids[0],
    number: version.number,
    requester: asked.envelope.requester,
  })

  @versions.push(version)
  (number, window, now) =
    (version.number, asked.wish.window, minutes_since_1970(clock.date, clock.minute))
  had = @held.filter(held => held.number == number and held.start >= now)
  @held.retain(held => not had.has(held))
  @sources.retain(((held, _)) => @held.has(held))

  // The old slot is kept if the window still has all of it, and the lift still fits in it.
  suits = had.first_where(held => {
    minutes_since_1970(version.date, window.start) <= held.start
      and held.end <= minutes_since_1970(version.date, window.end)
      and held.start + version.minutes <= held.end
  })

  // A slot isn't new if it starts the lift's own time and ends within it. An offer only counts if
  // it's just what was asked for.
  (opens, closes) =
    (minutes_since_1970(version.date, window.start), minutes_since_1970(version.date, window.end))
  starts = @free_starts(version.date, window, version.minutes, site, now).filter(free => {
    free - now >= site.notice_minutes
      or (offered == (opens, closes) and free == opens)
      or had.any(held => held.start == free and free + version.minutes <= held.end)
  })

  start = suits?.start else starts.first() else return @offer(version, site, now)
  end = start + version.minutes
  @held.push(Held { number, requester: asked.envelope.requester, load: asked.load, start, end })
}

type Word = accept | decline | cancel

fn Model.open_offer(self, response: Envelope) -> OpenOffer? {
  parent = try @closest(response.requester, response.refers_to)
  @offers.first_where(offer => offer.request_id == parent.id)
}

// Returns false if it's answered as unreadable.
fn Model.respond(edit self, word: Word, response: Envelope, site: Site, clock: Now) -> Bool {
  parent = @closest(response.requester, response.refers_to) else return false
  message = Message { ..parent, id: response.own_ids[0] }
  if word == :cancel {
    now = minutes_since_1970(clock.date, clock.minute)
    @close_offer(message)
    @held.retain(held => held.number != parent.number or held.start < now)
    return true
  }

  offer = @open_offer(response) else return false
  if word == :decline {
    @close_offer(message)
    return true
  }

  (was, start) = (@latest(parent.number), offer.start % 1440)
  window = Span { start, end: start + was.minutes }
  wish = Wish { ..was.asked.wish, date: Date { number: offer.start / 1440 }, window }
  asked = Request { ..was.asked, wish }.with_ids(response.own_ids)
  @add(Version { ..was, asked, date: Date { number: offer.start / 1440 } }, site, clock)
  true
}

// Returns how many holds lapsed.
fn Model.lapse(edit self, acceptances: [Envelope], clock: Now) -> Int {
  (now, count) = (minutes_since_1970(clock.date, clock.minute), @held.size)
  accepted = acceptances.filter_map(acceptance => @open_offer(acceptance)?.number)
  @held.retain(held => {
    deadline = held.deadline else return true
    now <= deadline or (now <= held.start and accepted.has(held.number))
  })

  count - @held.size
}

fn Register.held(self) -> List<Held> {
  @schedule.from_day(date(thursday)).map(((day, booking)) => Held {
    number: booking.tag.number,
    requester: booking.tag.requester,
    load: booking.tag.load,
    start: minutes_since_1970(day, booking.span.start),
    end: minutes_since_1970(day, booking.span.end),
    deadline: booking.held_until.map(until => minutes_since_1970(until.date, until.minute)),
  })
}

fn random_request(edit rng: random.Rng, now: Now, step: Int) -> Request {
  opens = 410 + 10 * rng.below(10)
  usual = request(["ann", "bob"][rng.below(2)], ["a", "b", "c"][rng.below(3)], "7:00-9:00")
  Request {
    ..usual,
    wish: Wish {
      ..usual.wish,
      minutes: if rng.below(4) == 0 { none } else { 10 + 5 * rng.below(4) },
      date: if rng.below(4) == 0 { none } else { Date { number: now.date.number + rng.below(2) } },
      window: Span { start: opens, end: opens + 10 + 10 * rng.below(12) },
    },
  }.with_ids(["{step}"], List.filled_by(rng.below(3), _ => "{rng.below(50)}"))
}

test "amendments agree with a model, as time passes and the register is saved and read" {
  site = Site { ..three_cranes(), hours: hours("7:00-9:00"), notice_minutes: each(0, 15) }
  var rng = random.new(each(0..12)), register = Register.new(), model = Model {}
  var now = Now { date: date(thursday), minute: 400 }, released = 0, begun = 0, refused = 0
  var repeated = 0
  for step in 0..70 {
    now.minute += rng.below(5)
    var asked = random_request(edit rng, now, step)

    // Chance alone seldom repeats a request, whether as it was or with another duration.
    if step >= 50 and rng.choice(model.sources) is some((_, source)) {
      asked = source.with_ids(asked.envelope.own_ids, source.envelope.refers_to)
      if step % 3 == 0 { asked.wish.minutes = 5 }
    }

    answer: Answer? = register.handle(site, now, asked) catch :mixed_up { none }
    expect (answer is none) == (model.version_for(asked, now) is none)
    decision: Decision? = if answer is some(:decided(made)) { made } else { none }
    model.ask(asked, site, now)
    expect register.held() == model.held.sorted_by(held => held.start)

    released += decision?.superseded?.released.size else 0
    begun += decision?.superseded?.begun.size else 0
    if decision?.outcome is some(:refused(_, _)) { refused += 1 }
    if answer is some(:repeated(_, _)) { repeated += 1 }
    if step % 10 == 0 { register = json.decode<Register>(json.encode(register)) }
  }

  expect released > 0 and begun > 0 and refused > 0 and repeated > 0
}

fn Register.respond(edit self, word: Word, response: Envelope, site: Site, now: Now) -> Bool {
  match word {
    :accept => _ = @accept(site, now, response)
    :decline => _ = @decline(response)
    :cancel => _ = @cancel(now, response)
  } catch Unmatched(_) {
    return false
  }

  true
}

test "holds and one-word replies agree with a model, over many runs" {
  var site = Site { ..three_cranes(), hours: hours("7:00-9:00"), hold_minutes: each(0, 3, 12) }
  notice_changes = each(false, true)
  var rng = random.new(each(0..8)), register = Register.new(), model = Model {}
  var now = Now { date: date(thursday), minute: 400 }, lapsed = 0, acted = Set<Word>()
  for run in 0..30 {
    now.minute += rng.below(10)
    if notice_changes { site.notice_minutes = [10, 40, 1440][run / 5 % 3] }

    // Each run has three requests, and then three words in reply to recent messages.
    requests = List.filled_by(3, i => random_request(edit rng, now, 6 * run + i))
    words = List.filled_by(3, i => {
      var response = Envelope {
        requester: ["ann", "bob"][rng.below(2)],
        own_ids: ["{6 * run + 3 + i}"],
        refers_to: List.filled_by(1 + rng.below(3), _ => "{6 * run + 3 - rng.below(18)}"),
      }

      // Chance alone seldom finds an open offer.
      if rng.below(2) == 0 and rng.choice(model.offers.last_items(4)) is some(offer) {
        response.requester = model.latest(offer.number).asked.envelope.requester
        response.refers_to.insert(rng.below(2), offer.request_id)
      }

      (Word.all[[0, 0, 1, 2][rng.below(4)]], response)
    })

    acceptances = words.filter(((word, _)) => word == :accept).map(((_, response)) => response)
    count = register.lapse(now, acceptances).size
    expect count == model.lapse(acceptances, now)
    lapsed += count

    for asked in requests {
      _ = register.handle(site, now, asked) catch :mixed_up {}
      model.ask(asked, site, now)
      expect register.held() == model.held.sorted_by(held => held.start)
    }

    for (word, response) in words {
      has_acted = register.respond(word, response, site, now)
      expect has_acted == model.respond(word, response, site, now)
      expect register.held() == model.held.sorted_by(held => held.start)
      if has_acted { _ = acted.add(word) }
    }

    register = json.decode<Register>(json.encode(register))
  }

  expect acted.size == 3 and (lapsed > 0) == (site.hold_minutes > 0)
}
