// A make sheet that follows a day's milk and its fat through cream, curd and whey.
import ./state/book
import ./views/diagram { Diagram }

view Page() {
  <div class="desk light">
    <main>
      <article class="sheet">
        <Diagram make={book.worked} measure={:weight}/>
      </article>
    </main>
  </div>
}
