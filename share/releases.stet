// Why a butcher may take back a confirmed bird.

pub type Reason = not_wanted | unfit | mistake

// What the customer is told, until something else becomes of their order.
pub fn explain(reason: Reason, tag: Str) -> Text {
  if reason == :not_wanted { return what_happened(reason, tag) }
  "{what_happened(reason, tag)} You keep your place in the queue."
}

// The part of that which stays true.
pub fn what_happened(reason: Reason, tag: Str) -> Text {
  match reason {
    :not_wanted => "As you won't be collecting bird {tag}, we've canceled your order."
    :unfit => "We're sorry, but bird {tag} wasn't fit to sell."
    :mistake => "We're sorry, but we confirmed bird {tag} by mistake."
  }
}
