// Who an order is for, as the butcher's tables show it.
import ../../src/orders { OrderForm }

pub view CustomerCell(details: OrderForm) {
  <span class="two-lines">
    <strong class="customer">{details.name}</strong>
    <small>
      {details.phone}
      if not details.note.is_blank() { <em>" · {details.note}"</em> }
    </small>
  </span>
}
