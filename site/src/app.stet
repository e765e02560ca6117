import widgets/toasts
import widgets/tooltips
import ./state/keys
import ./views/board { Board }
import ./views/header { Header }
import ./views/toolbox { Toolbox }

view Page() {
  <main class="workshop dark" on.keydown={keys.run_shortcut(event)}>
    <Header/>
    <Board/>
    <Toolbox/>
    <toasts.ToastList/>
    <tooltips.Tooltips/>
  </main>
}
