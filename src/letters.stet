// Which mail an order is owed, and its words. Both go by the book as it is when the mail is sent,
// so one that has been held up never tells of something that's no longer so.
import messages
import ../share/releases { Reason }
import ../share/room { Question }
import ../share/wording
import ./mail_settings
import ./rows { Order }
import ./shown_orders { Ticket }
import ./state { State }

// What a mail was queued for.
pub type Topic = confirmation_or_cancellation | release(tag: Text, reason: Reason) | question

pub data Letter { subject: Text, text: Text }

// Returns none if no mail is owed, as things stand.
pub fn letter_for(db: State, order_id: Str, order: Order, topic: Topic, now: Moment) -> Letter? {
  standing = standing_of(order, shown_orders.ticket_for(db, order_id))
  owed = try mail_owed(topic, standing)
  news = with Intl = messages.English {} {
    match owed {
      :confirmation(bird) => bird_and_pickup(bird, order, now)
      :cancellation => "We've canceled your order. If that's a surprise, please call us."
      :release(tag, reason) => release_news(tag, reason, standing, order, now)
      :question(question) => question_news(db, order_id, question)
    }
  }

  about = "This is about your order for {order.range.lightest} to {order.range.heaviest} lb."
  signature = "{db.shop?.name else ""}\n{db.shop?.directions else ""}\n{mail_settings.site_url()}"
  Letter { subject: subject_of(owed), text: "{news}\n\n{about}\n\n{signature}\n" }
}

// ## Which mail is owed

type Standing =
  | waiting(open_question: Question?)
  | confirmed(Ticket)
  | collected  // A past sale counts too.
  | canceled_by_customer
  | canceled_by_butcher
  | canceled_by_release
  | canceled_by_closing

fn standing_of(order: Order, ticket: Ticket?) -> Standing {
  if ticket is some(bird) {
    return if bird.collected_at is none { :confirmed(bird) } else { :collected }
  }

  match order.canceled_by {
    none => :waiting(order.open_question())
    some(:customer) => :canceled_by_customer
    some(:shop) if order.last_release?.reason == :not_wanted => :canceled_by_release
    some(:shop) => :canceled_by_butcher
    some(:closing) => :canceled_by_closing
  }
}

type Owed =
  | confirmation(Ticket)
  | cancellation
  | release(tag: Text, reason: Reason)
  | question(Question)

// A release is always explained, and its mail tells of any cancellation that it made. A closing's
// cancellation is never mailed.
table mail_owed(topic: Topic, standing: Standing) -> Owed? {
  :confirmation_or_cancellation | :confirmed(bird)      => :confirmation(bird)
  :confirmation_or_cancellation | :canceled_by_butcher  => :cancellation
  :confirmation_or_cancellation | _                     => none
  :release(tag, reason)         | _                     => :release(tag, reason)
  :question                     | :waiting(some(asked)) => :question(asked)
  :question                     | _                     => none
}

// What a release's mail goes on to say, after its reason.
type Sequel = keeps_place | has_new_bird(Ticket) | should_call | nothing_more

// Mails can arrive in any order, so this one tells of a new bird too. And a closing cancels an
// order that's past its day with no mail, so this may be the last that its customer hears.
table sequel_for(standing: Standing, is_past_its_day: Bool) -> Sequel {
  :confirmed(bird)                    | _     => :has_new_bird(bird)
  :collected or :canceled_by_customer | _     => :nothing_more
  _                                   | true  => :should_call
  :waiting(_)                         | false => :keeps_place
  _                                   | false => :nothing_more
}

// ## The words

table subject_of(owed: Owed) -> Str {
  :confirmation(_)                          => "Your turkey is confirmed"
  :cancellation or :release(_, :not_wanted) => "Your turkey order is canceled"
  :release(_, _)                            => "A change to your turkey"
  :question(_)                              => "A question about your turkey"
}

fn bird_and_pickup(bird: Ticket, order: Order, now: Moment) -> Text {
  pickup = if order.is_past_its_day(now) {
    "Your pickup day has passed, so please call us to arrange another, or if you don't want it."
  } else {
    "Please pay when you collect it, on {wording.day(order.pickup_day)}."
  }

  "Your turkey is tagged {bird.tag}. It weighs {bird.weight} lb and costs ${bird.price}.\n{pickup}"
}

fn release_news(tag: Str, reason: Reason, standing: Standing, order: Order, now: Moment) -> Text {
  why = releases.what_happened(reason, tag)
  match sequel_for(standing, order.is_past_its_day(now)) {
    :keeps_place => releases.explain(reason, tag)
    :has_new_bird(bird) =>
      "{why}\nWe've confirmed a bird for you since then.\n\n{bird_and_pickup(bird, order, now)}"
    :should_call => "{why}\nYour pickup day has passed, so please call us about your order."
    :nothing_more => why
  }
}

fn question_news(db: State, order_id: Str, question: Question) -> Text {
  per_pound = db.price_per_pound_for(order_id) catch _ { panic("a shop with orders is set up") }
  text = question.paragraphs(per_pound).map(pieces => pieces.map(it => it.text).join("")).join("\n")
  "{text}\nPlease answer yes or no on your page, at the link below, or call us."
}
