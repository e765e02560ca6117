import widgets/toasts
import ./views/board { Board }
import ./views/header { Header }
import ./views/toolbox { Toolbox }

view Page() {
  <main class="workshop dark">
    <Header/>
    <Board/>
    <Toolbox/>
    <toasts.ToastList/>
  </main>
}
