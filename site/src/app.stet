// The frame round every screen.
import calls { CallError }
import icons { Icon }
import router
import widgets/dialog
import widgets/toasts
import ./fleet
import ./views/check
import ./views/later_check
import ./views/logbook
import ./views/quay
import ./views/signed
import ./views/statements

pub view Layout(children: view()) {
  <div class="shell">
    <header class="no-print">
      <a class="brand" href="/"><Icon name={icons.sailboat}/>"Handback"</a>
      <nav>
        <a href="/" aria-current={if router.segments().is_empty() { "page" }}>
          <Icon name={icons.anchor}/>"Quay"
        </a>
        <a href="/statements" aria-current={if router.segments() == ["statements"] { "page" }}>
          <Icon name={icons.receipt_euro}/>"Statements"
        </a>
      </nav>
    </header>
    <main class="flow">
      if fleet.is_unavailable {
        <p class="alert danger" role="alert">"This browser won't let the page save anything."</p>
      }
      if fleet.unreadable_count > 0 {
        <p class="alert warning" role="alert">
          "{fleet.unreadable_count.with_noun("saved yacht", "saved yachts")} couldn't be read."
        </p>
      }
      if not fleet.is_loading { children() }
    </main>
    <dialog.ConfirmDialog/>
    <toasts.ToastList/>
  </div>
}

view NoSuchScreen(_: CallError) at else in Layout { <NotFound what="page"/> }

pub view NotFound(what: Str) {
  <title>"Not found"</title>
  <div class="empty">
    <h1>"There's no such {what}"</h1>
    <a class="button" href="/">"Back to the quay"</a>
  </div>
}
