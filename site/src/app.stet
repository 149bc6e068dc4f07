import icons { Icon }
import widgets/toasts
import widgets/tooltips
import ./state/inspector
import ./state/theater
import ./views/dock { Dock }
import ./views/plan { Plan }
import ./views/sky { Sky }
import ./views/top_bar { TopBar }
import ./views/transport { Count, Transport }

view Page() {
  <main class="dark">
    <Sky/>
    if theater.show is none {
      <TopBar/>
      <Dock/>
      if inspector.is_open { <Plan/> }
    } else {
      <Count/>
      <Transport>
        <button on.click={theater.leave()}><Icon name={icons.pencil}/>"Keep drawing"</button>
      </Transport>
    }
    <toasts.ToastList/>
    <tooltips.Tooltips/>
  </main>
}
