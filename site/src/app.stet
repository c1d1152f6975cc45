// Go and Borrow Butter: write an errand on the left, and read what came of it on the right.
import ./art/things { Thing }
import ./book
import ./rules/samples { first_draft }
import ./views/book_pages { BookPages }

view Page() {
  <main class="light">
    <header class="masthead">
      <svg class="ink" viewBox="-18 -21 36 24" aria-hidden="true"><Thing kind={:butter}/></svg>
      <h1>"Go and Borrow Butter"</h1>
    </header>
    <section class="desk">
      <button class="primary" on.click={book.send_out(first_draft)}>"Send Pim out"</button>
    </section>
    <BookPages/>
  </main>
}
