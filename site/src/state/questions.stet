// What the page's questions have in common.
import widgets/toasts
import ./ledger

// Another tab or a toast's Undo can change the year under an open question, which was about the old
// one. This then closes it, and says what that `means`.
pub helper withdrawal(is_open: Bool, means: Str, on.close) {
  task withdraw {
    restart on ledger.books

    if not is_open { return }
    on.close()
    toasts.show("The year has just changed, so {means}.", kind: :warning)
  }
}
