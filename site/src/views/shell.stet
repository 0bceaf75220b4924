import icons { Icon }
import router
import widgets/tooltips

pub view Shell(children: view()) {
  live section = router.segments().first() else "claims"

  <div class="shell">
    <header class="dark">
      <a class="brand" href="/"><Icon name={icons.wifi_off}/>"Lost Minutes"</a>
      <nav>
        <a href="/" aria-current={if @section == "claims" { "page" }}>
          <Icon name={icons.inbox}/>"Queue"
        </a>
      </nav>
    </header>
    children()
  </div>
  <tooltips.Tooltips/>
}

pub view NotFound(what: Str) {
  <div class="empty">
    <Icon name={icons.search_x}/>
    <h1>"There's no such {what}"</h1>
    <a href="/">"Back to the queue"</a>
  </div>
}
