import widgets/toasts
import ./decorating { Decorating }
import ./easel { Easel }
import ./keeping { Keeping }
import ./paring { Paring }
import ./printout { Pages }
import ./studio
import ./undoing
import ./viewing
import ./writing { Writing }

view Page() {
  <main
    class="studio light on-{studio.print_choice.stock.name}"
    class.is-keepsake={viewing.picture != :apple}
    on.keydown={undoing.hear_key(event)}
    on.pointerdown={undoing.hear_press(event.handle)}
    on.focusout={undoing.hear_focus_leave(event.handle)}
  >
    <header>
      <h1>"One Long Peel"</h1>
      <p>"Think of someone you would peel an apple for."</p>
    </header>
    <Writing/>
    <Easel/>
    <Paring/>
    <Decorating/>
    <Keeping/>
    <Pages/>
    <toasts.ToastList/>
  </main>
}
