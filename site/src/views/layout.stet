import icons { Icon }
import router
import widgets/dialog
import widgets/toasts
import widgets/tooltips
import ../collections { Collection }

pub view Layout(children: view()) {
  screen = router.segments().first() else ""

  <div class="page">
    <header class="masthead">
      <a class="nameplate" href="/">"Only the " <mark>"New Parts"</mark></a>
      <nav>
        <a href="/" aria-current={if screen == "" { "page" }}>
          "News"
        </a>
        <a href="/reading-list" aria-current={if screen == "reading-list" { "page" }}>
          "Reading list"
        </a>
        <a href="/try" aria-current={if screen == "try" { "page" }}>
          "Try to fool it"
        </a>
      </nav>
    </header>
    <Switcher/>
    <main>children()</main>
    <toasts.ToastList/>
    <dialog.ConfirmDialog/>
    <tooltips.Tooltips/>
  </div>
}

view Switcher() {
  <div class="switcher">
    <div class="segmented" role="group" aria-label="Collection">
      for collection in Collection.all {
        <button
          aria-current={if collections.chosen == collection { "true" }}
          on.click={collections.choose(collection)}
        >
          {collection.label}
        </button>
      }
    </div>
    if not collections.is_mine {
      <p class="disclaimer">"Port Averil · Tuesday · every word made up"</p>
    } else if router.segments() != ["add"] {
      <a class="button small add" href="/add"><Icon name={icons.plus}/>"Add an article"</a>
    }
  </div>
}

pub view Missing() {
  <title>"Not found · Only the New Parts"</title>
  <div class="empty">
    <h1>"That isn’t in today’s news."</h1>
    <a href="/">"Back to the list"</a>
  </div>
}

pub view NoArticle(id: Str) {
  if collections.holding(id) == :mine { <Gone/> } else { <Missing/> }
}

view Gone() {
  <title>"Gone · Only the New Parts"</title>
  <div class="empty">
    <h1>"That article is gone."</h1>
    <p>"It has been removed, or it was added in another browser."</p>
    <a href="/">"Back to the list"</a>
  </div>
}
