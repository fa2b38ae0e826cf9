// What the screens share.
import icons { Icon }
import router
import widgets/dialog
import widgets/toasts
import ../../src/account
import ../../src/shop
import ./sign_in { SignInAgain }

// Goes around every screen.
pub view Layout(children: view()) {
  <title>"Holiday turkeys"</title>
  if Server.session_ended { <SignInAgain/> }

  // An invisible screen keeps its typing and its scroll position.
  <div class.signed-out={Server.session_ended}>
    children()
    <dialog.ConfirmDialog/>
    <toasts.ToastList/>
  </div>

  // The last title wins, and the screen's may be private.
  if Server.session_ended { <title>"Sign in again"</title> }
}

// Goes around the screens that a visitor can open.
pub view Plain(children: view()) in Layout { <main class="flow narrow">children()</main> }

// Goes around the screens that need an account.
pub view Shell(children: view()) in Layout {
  live name = await Server.account.my_name()
  live is_butcher = await Server.account.is_butcher()
  live shop = await Server.shop.details()

  task live { await Server.follow_changes() }

  <div class="shell">
    <header>
      <a class="brand" href="/">
        <Icon name={icons.drumstick}/>
        <span>{@shop?.name else "Holiday turkeys"}</span>
      </a>
      if @is_butcher { <ButcherNav/> }
      <div class="row end">
        <a class="button ghost" href="/account" aria-label="Your account">
          <Icon name={icons.circle_user}/>
          <span class="user-name">{@name}</span>
        </a>
        <button class="ghost" on.click={Server.sign_out("/")}>"Sign out"</button>
      </div>
    </header>
    <main class="flow">children()</main>
  </div>
}

view ButcherNav() {
  live section = router.segments().first() else ""

  <nav>
    <a href="/orders" aria-current={if @section == "orders" { "page" }}>
      <Icon name={icons.book_open}/>"Orders"
    </a>
    <a href="/birds" aria-current={if @section == "birds" { "page" }}>
      <Icon name={icons.truck}/>"Birds"
    </a>
    <a href="/matching" aria-current={if @section == "matching" { "page" }}>
      <Icon name={icons.scale}/>"Matching"
    </a>
    <a href="/counter" aria-current={if @section == "counter" { "page" }}>
      <Icon name={icons.shopping_bag}/>"Counter"
    </a>
    <a href="/shop" aria-current={if @section == "shop" { "page" }}>
      <Icon name={icons.store}/>"Shop"
    </a>
  </nav>
}

// An input and its label. If what's typed is refused, Stet puts the reason after the label, inside
// the div.
pub view Field(label: Str, ...input) {<div><label>{label} <input .../></label></div>}

// One of the figures in a `<dl class="stats">`.
pub view Stat(label: Str, figure: Str) { <div><dt>{label}</dt><dd>{figure}</dd></div> }
