// All that the desk remembers between runs, and how it deals with one message.
import json { Json }
import smtp
import lifting/days { Booking }
import lifting/register { Doubt, Envelope, Register, Request, Unmatched }
import lifting/sites { Site }
import lifting/times { Date, Now }
import mail/forms { Form, Problem, Reading, Word }
import mail/letters { Keys, Letter, Unanswerable }
import mail/replies { Reply }
import mail/wording { Wording }

// A booking, its reply and the note that it's been answered are saved together, so a run that's
// interrupted has made all three or none.
pub type Diary {
  pub readonly register: Register,
  pub readonly answered: Set<Text>,             // the keys of the messages that have a reply
  pub readonly texts: Map<Text, Text> = Map(),  // their text keys, which an older diary lacks
  pub readonly unsent: List<Reply>,             // replies that may not be in the outbox yet
}

pub Diary is Json { is_saved = true }

pub fn Diary.new() -> Diary {
  Diary { register: Register.new(), answered: Set(), unsent: [] }
}

// Whether this very message has a reply, and not just one with its sender and id.
pub fn Diary.has_answered(self, keys: Keys) -> Bool {
  @answered.has(keys.key) and (@texts.get(keys.key) else keys.text_key) == keys.text_key
}

// What stays the same through one run. `now` is `moment` on the site's clock.
pub data Desk { site: Site, mailbox: smtp.Mailbox, now: Now, moment: Moment }

// Lets holds lapse as of `began`, before the waiting letters are handled. Returns those that did.
pub fn Diary.lapse(edit self, desk: Desk, began: Now, waiting: [Letter]) -> List<(Date, Booking)> {
  // No mail is sent, and nothing is forgotten.
  claim identical(self, Diary { ..old self, register: @register })

  if @register.schedule.overdue(began).is_empty() { return [] }
  @register.lapse(began, @acceptances(desk, waiting))
}

// The letters that `handle` will take as saying Accept, if it's given them all in turn.
fn Diary.acceptances(self, desk: Desk, waiting: [Letter]) -> List<Envelope> {
  var found = List<Envelope>(), keys = Set<Text>()
  for letter in waiting {
    // By its turn, an earlier letter with the same key will have been answered.
    if keys.has(letter.key) { continue }
    :answer(_, reading) = @screen(desk.site, letter) else continue
    _ = keys.add(letter.key)
    if reading is :word(:accept) { found.push(envelope_of(desk, letter)) }
  }

  found
}

pub type Handled = replied(summary: Text) | already_answered | left(Unanswerable)

// Whether a letter gets a reply, and if so where that goes and what the letter says.
type Screening = answer(smtp.Mailbox, Reading) | pass_over(Handled)

fn Diary.screen(self, site: Site, letter: Letter) -> Screening {
  if @has_answered(letter.keys()) { return :pass_over(:already_answered) }
  if @answered.has(letter.key) { return :pass_over(:left(:changed)) }
  requester = match letter.handling {
    :reply_to(mailbox) => mailbox
    :leave(why) => return :pass_over(:left(why))
  }

  reading =
    forms.read(letter.text, site, letter.is_reply()) else return :pass_over(:left(:no_request))
  :answer(requester, reading)
}

pub fn Diary.handle(edit self, desk: Desk, letter: Letter) -> Handled {
  // A message that has been answered gets no second reply, and changes no booking.
  claim (result is :already_answered) == (old self).has_answered(letter.keys())
  claim if (old @answered).has(letter.key) { result is :already_answered | :left(:changed) }
  claim if result is not :replied(_) { identical(self, old self) }

  // A message counts as answered just when one reply is added for it, and none is forgotten.
  claim if result is :replied(_) {
    @answered.has(letter.key)
      and @texts.get(letter.key) == letter.text_key
      and @unsent.size == (old @unsent).size + 1
      and (old @unsent).is_prefix_of(@unsent)
  }

  claim every key: Text {
    if key != letter.key {
      @answered.has(key) == (old @answered).has(key) and @texts.get(key) == (old @texts).get(key)
    }
  }

  // Of new mail, only what can't be answered, or isn't a request, is left without a reply.
  spec reading = forms.read(letter.text, desk.site, letter.is_reply())
  claim if result is :left(_) and not (old @answered).has(letter.key) {
    letter.handling is :leave(_) or reading is none
  }

  // The register is asked for this sender's lift as it was read, so its claims are about that.
  claim Register.handle.calls.size <= 1
  claim before Register.handle(lifts, site, now, request) {
    identical(lifts, old @register)
      and site == desk.site
      and now == desk.now
      and request.envelope.requester == letter.from
      and reading is some(:complete(form))
      and request.load == form.load
      and request.wish == form.wish
  }

  // A word is acted on at most once, as this letter's sender's, and only if the letter says it.
  claim respond.calls.size <= 1
  claim before respond(lifts, at, word, response) {
    identical(lifts, old @register)
      and identical(at, desk)
      and reading == :word(word)
      and response.requester == letter.from
      and response.refers_to == letter.references.reversed()
  }

  // The reply is to this letter's requester, and tells them what was done about this letter.
  claim if result is :replied(_) {
    reading is some(content) and match content {
      :faulty(problems) => identical(@register, old @register)
        and ends_with_reply(@unsent, letter, wording.of_problems(desk.site, problems))
      :complete(_) if Register.handle failed _ => identical(@register, old @register)
        and any Register.handle(_, _, _, _) failed doubt {
          ends_with_reply(@unsent, letter, wording.of_problems(desk.site, [problem_of(doubt)]))
        }
      :complete(_) => last Register.handle returned handled and match handled {
        :decided(decision) => register.changes_as_told(
          old @register.schedule,
          @register.schedule,
          decision,
        ) and ends_with_reply(@unsent, letter, wording.of_decision(desk.site, decision))
        :repeated(date, booking) => identical(@register.schedule, old @register.schedule)
          and ends_with_reply(@unsent, letter, wording.of_repeat(date, booking))
      }
      :word(_) if respond failed _ => identical(@register, old @register)
        and any respond(_, _, _, _) failed why {
          ends_with_reply(@unsent, letter, wording.of_unmatched(why))
        }
      :word(:accept) => last Register.accept returned decision
        and register.changes_as_told(old @register.schedule, @register.schedule, decision)
        and ends_with_reply(@unsent, letter, wording.of_decision(desk.site, decision))
      :word(:decline) => last Register.decline returned tag
        and ends_with_reply(@unsent, letter, wording.of_decline(tag))
      :word(:cancel) => last Register.cancel returned cancellation
        and ends_with_reply(@unsent, letter, wording.of_cancellation(cancellation))
    }
  }

  (requester, said) = match @screen(desk.site, letter) {
    :answer(to, what) => (to, what)
    :pass_over(handled) => return handled
  }

  answer = match said {
    :faulty(problems) => wording.of_problems(desk.site, problems)
    :complete(form) => match @register.handle(desk.site, desk.now, request_of(desk, letter, form)) {
      :decided(decision) => wording.of_decision(desk.site, decision)
      :repeated(date, booking) => wording.of_repeat(date, booking)
    } catch Doubt(doubt) {
      wording.of_problems(desk.site, [problem_of(doubt)])
    }
    :word(word) => {
      response = envelope_of(desk, letter)
      respond(edit @register, desk, word, response) catch Unmatched(why) {
        wording.of_unmatched(why)
      }
    }
  }

  @unsent.push(replies.write(desk.mailbox, letter, requester, answer.body, desk.moment))
  _ = @answered.add(letter.key)
  @texts[letter.key] = letter.text_key
  :replied(answer.summary)
}

fn respond(edit lifts: Register, desk: Desk, word: Word, response: Envelope) -> Wording {
  match word {
    :accept => wording.of_decision(desk.site, lifts.accept(desk.site, desk.now, response))
    :decline => wording.of_decline(lifts.decline(response))
    :cancel => wording.of_cancellation(lifts.cancel(desk.now, response))
  }
}

fn problem_of(doubt: Doubt) -> Problem {
  match doubt {
    :mixed_up => :mixed_up
    :skipped_rigging(line) => :queried(:rigging, line.text)
  }
}

spec fn ends_with_reply(unsent: [Reply], letter: Letter, answer: Wording) -> Bool {
  letter.handling is :reply_to(requester)
    and unsent.last() is some(reply)
    and replies.answers(reply, letter, requester, answer.body)
}

fn request_of(desk: Desk, letter: Letter, form: Form) -> Request {
  Request { envelope: envelope_of(desk, letter), load: form.load, wish: form.wish }
}

fn envelope_of(desk: Desk, letter: Letter) -> Envelope {
  var own_ids: List<Text> = [replies.reply_id(desk.mailbox, letter)]
  if letter.message_id is some(id) { own_ids.push(id) }
  Envelope { requester: letter.from, own_ids, refers_to: letter.references.reversed() }
}

pub fn Diary.forget_sent(edit self) {
  claim @unsent.is_empty() and identical(@register, old @register)

  @unsent.clear()
}
