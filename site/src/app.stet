import ./sheet
import ./sheet_view { Sheet }
import ./studio
import ./writing { Writing }

view Page() {
  <main class="studio light">
    <header>
      <h1>"One Long Peel"</h1>
      <p>"Think of someone you would peel an apple for."</p>
    </header>
    <Writing/>
    <div class="easel">
      <Sheet
        pieces={sheet.ornament(studio.peel, studio.design.variety)}
        label="A peel that says: {studio.spelling.words()}"
      />
    </div>
  </main>
}
