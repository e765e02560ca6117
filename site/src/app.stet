import widgets/dialog
import widgets/toasts
import widgets/tooltips
import ./state/keys
import ./state/workshop
import ./views/board { Board }
import ./views/header { Header }
import ./views/toolbox { Toolbox }

// New never replaces a drawing of the maker's own until they've said so.
claim before workshop.start_over(_) {
  workshop.has_own_drawing returned false or dialog.confirm returned true
}

view Page() {
  <main class="workshop dark" on.keydown={keys.run_shortcut(event)}>
    <Header/>
    <Board/>
    <Toolbox/>
    <dialog.ConfirmDialog/>
    <toasts.ToastList/>
    <tooltips.Tooltips/>
  </main>
}
