// Go and Borrow Butter: write an errand on the left, and read what came of it on the right.
import widgets/dialog
import widgets/tooltips
import ./art/things { Thing }
import ./desk
import ./views/writing_desk { WritingDesk }
import ./views/book_pages { BookPages }
import ./views/keys

// The player's own cards are never swept away unasked.
claim before desk.replace_errand(_) {
  dialog.confirm returned true or desk.has_nothing_to_lose returned true
}

view Page() {
  <main class="light" on.keydown={keys.undo_or_redo(event)}>
    <header class="masthead">
      <svg class="ink" viewBox="-18 -21 36 24" aria-hidden="true"><Thing kind={:butter}/></svg>
      <h1>"Go and Borrow Butter"</h1>
    </header>
    <WritingDesk/>
    <BookPages/>
    <tooltips.Tooltips/>
    <dialog.ConfirmDialog/>
  </main>
}
