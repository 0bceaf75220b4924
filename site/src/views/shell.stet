import icons { Icon }
import router
import widgets/dialog
import widgets/toasts
import widgets/tooltips
import ../state

pub view Shell(children: view()) {
  live section = router.segments().first() else "claims"

  <div class="shell">
    <header class="dark">
      <a class="brand" href="/"><Icon name={icons.wifi_off}/>"Lost Minutes"</a>
      <nav>
        <a href="/" aria-current={if @section == "claims" { "page" }}>
          <Icon name={icons.inbox}/>"Queue"
        </a>
        <a href="/flights" aria-current={if @section == "flights" { "page" }}>
          <Icon name={icons.plane}/>"Flights"
        </a>
      </nav>
      <UndoButton/>
    </header>
    children()
  </div>
  <tooltips.Tooltips/>
  <toasts.ToastList/>
  <dialog.ConfirmDialog/>
}

view UndoButton() {
  tip = if state.can_undo { state.last_change.map(name => "Undo {name}") } else { none }

  <button
    class="ghost"
    disabled={not state.can_undo}
    data-tip={tip}
    on.click={state.undo_last_change()}
  >
    <Icon name={icons.undo_2}/>"Undo"
  </button>
}

pub view NotFound(what: Str) {
  <div class="empty">
    <Icon name={icons.search_x}/>
    <h1>"There's no such {what}"</h1>
    <a href="/">"Back to the queue"</a>
  </div>
}
