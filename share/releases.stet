// Why a butcher may take back a confirmed bird.

pub type Reason = not_wanted | unfit | mistake

// What the customer is told.
pub fn explain(reason: Reason, tag: Str) -> Text {
  match reason {
    :not_wanted => "As you won't be collecting bird {tag}, we've canceled your order."
    :unfit => "We're sorry, but bird {tag} wasn't fit to sell. You keep your place in the queue."
    :mistake =>
      "We're sorry, but we confirmed bird {tag} by mistake. You keep your place in the queue."
  }
}
