import router
import widgets/dialog
import widgets/toasts
import widgets/tooltips

pub view Layout(children: view()) {
  screen = router.segments().first() else ""

  <div class="page">
    <header class="masthead">
      <a class="nameplate" href="/">"Only the " <mark>"New Parts"</mark></a>
      <p class="dateline">"Port Averil · Tuesday · every word made up"</p>
      <nav>
        <a href="/" aria-current={if screen == "" { "page" }}>
          "News"
        </a>
        <a href="/reading-list" aria-current={if screen == "reading-list" { "page" }}>
          "Reading list"
        </a>
        <a href="/try" aria-current={if screen == "try" { "page" }}>
          "Try to fool it"
        </a>
      </nav>
    </header>
    <main>children()</main>
    <toasts.ToastList/>
    <dialog.ConfirmDialog/>
    <tooltips.Tooltips/>
  </div>
}

pub view Missing() {
  <title>"Not found · Only the New Parts"</title>
  <div class="empty">
    <h1>"That isn’t in today’s news."</h1>
    <a href="/">"Back to the list"</a>
  </div>
}
