// The page: the bar above the desk, the sheet on it, and the tools.
import widgets/dialog
import widgets/toasts
import widgets/tooltips
import ./state/keys
import ./state/start_over
import ./views/board { Board }
import ./views/header { Header }
import ./views/toolbox { Toolbox }

// New never replaces a drawing of the maker's own until they've said so.
claim before start_over.replace_sheet(_) {
  start_over.has_own_drawing returned false or dialog.confirm returned true
}

view Page() {
  <main class="workshop dark" on.keydown={keys.run_shortcut(event)}>
    <Header/>
    <Board/>
    <Toolbox/>
    <dialog.ConfirmDialog/>
    <toasts.ToastList/>
    <tooltips.Tooltips/>
  </main>
}
