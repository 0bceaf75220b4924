import icons { Icon }
import router
import widgets/dialog
import widgets/toasts
import widgets/tooltips
import ../state

pub view Shell(children: view()) {
  <div class="shell">
    <header class="dark">
      <a class="brand" href="/"><Icon name={icons.wifi_off}/>"Lost Minutes"</a>
      <nav>
        <NavLink href="/" section="claims"><Icon name={icons.inbox}/>"Queue"</NavLink>
        <NavLink href="/flights" section="flights"><Icon name={icons.plane}/>"Flights"</NavLink>
        <NavLink href="/ledger" section="ledger"><Icon name={icons.receipt}/>"Ledger"</NavLink>
        <NavLink href="/files" section="files"><Icon name={icons.folder_open}/>"Files"</NavLink>
      </nav>
      <small class="tagline">"Inflight internet refunds. No real money moves."</small>
      <UndoButton/>
    </header>
    if state.is_unreadable {
      <p class="alert warning unreadable" role="alert">
        "The saved desk couldn't be read, so this is the sample."
      </p>
    }
    children()
  </div>
  <tooltips.Tooltips/>
  <toasts.ToastList/>
  <dialog.ConfirmDialog/>
}

view NavLink(section: Str, children: view(), ...a) {
  live is_current = section == (router.segments().first() else "claims")

  <a aria-current={if @is_current { "page" }} ...>
    children()
  </a>
}

view UndoButton() {
  tip = if state.can_undo { state.last_change.map(name => "Undo {name}") } else { none }

  <button
    class="ghost"
    disabled={not state.can_undo}
    data-tip={tip}
    on.click={state.undo_last_change()}
  >
    <Icon name={icons.undo_2}/>"Undo"
  </button>
}

pub view NotFound(what: Str) {
  <div class="empty">
    <Icon name={icons.search_x}/>
    <h1>"There's no such {what}"</h1>
    <a href="/">"Back to the queue"</a>
  </div>
}
