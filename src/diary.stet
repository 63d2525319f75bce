// All that the desk remembers between runs, and how it deals with one message.
import json { Json }
import smtp
import lifting/register { Register, Request }
import lifting/sites { Site }
import lifting/times { Now }
import mail/forms { Form }
import mail/letters { Letter, Unanswerable }
import mail/replies { Reply }
import mail/wording

// A booking, its reply and the note that it's been answered are saved together, so a run that's
// interrupted has made all three or none.
pub type Diary {
  pub readonly register: Register,
  pub readonly answered: Set<Text>,  // the keys of the messages that have a reply
  pub readonly unsent: List<Reply>,  // replies that may not be in the outbox yet
}

pub Diary is Json { is_saved = true }

pub fn Diary.new() -> Diary {
  Diary { register: Register.new(), answered: Set(), unsent: [] }
}

// What stays the same through one run. `now` is `moment` on the site's clock.
pub data Desk { site: Site, mailbox: smtp.Mailbox, now: Now, moment: Moment }

pub type Handled = replied(summary: Text) | already_answered | left(Unanswerable)

pub fn Diary.handle(edit self, desk: Desk, letter: Letter) -> Handled {
  // A message that has been answered gets no second reply, and changes no booking.
  claim if (old @answered).has(letter.key) { result is :already_answered }
  claim if result is not :replied(_) { identical(self, old self) }

  // A message counts as answered just when one reply is added for it, and none is forgotten.
  claim if result is :replied(_) {
    @answered.has(letter.key)
      and @unsent.size == (old @unsent).size + 1
      and (old @unsent).is_prefix_of(@unsent)
  }

  claim every key: Text {
    if key != letter.key { @answered.has(key) == (old @answered).has(key) }
  }

  if @answered.has(letter.key) { return :already_answered }
  requester = match letter.handling {
    :reply_to(mailbox) => mailbox
    :leave(why) => return :left(why)
  }

  (summary, body) = match forms.read(letter.text, desk.site, desk.now.date) {
    :not_a_request => return :left(:no_request)
    :faulty(problems) =>
      (wording.problems_summary(problems), wording.problems_text(desk.site, problems))
    :complete(form) => {
      decision = @register.handle(desk.site, desk.now, request_of(desk, letter, form))
      (
        wording.decision_summary(desk.site, form, decision),
        wording.decision_text(desk.site, form, decision),
      )
    }
  }

  @unsent.push(replies.write(desk.mailbox, letter, requester, body, desk.moment))
  _ = @answered.add(letter.key)
  :replied(summary)
}

fn request_of(desk: Desk, letter: Letter, form: Form) -> Request {
  var own_ids: List<Text> = [replies.reply_id(desk.mailbox, letter)]
  if letter.message_id is some(id) { own_ids.push(id) }
  Request {
    requester: letter.from,
    load: form.load,
    job: form.job,
    own_ids,
    refers_to: letter.references.reversed(),
  }
}

pub fn Diary.forget_sent(edit self) { @unsent.clear() }
