import widgets/toasts
import widgets/tooltips
import ./views/dock { Dock }
import ./views/sky { Sky }
import ./views/top_bar { TopBar }

view Page() {
  <main class="dark">
    <Sky/>
    <TopBar/>
    <Dock/>
    <toasts.ToastList/>
    <tooltips.Tooltips/>
  </main>
}
