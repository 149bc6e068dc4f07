import icons { Icon }
import site
import widgets/dialog
import widgets/toasts
import widgets/tooltips
import ./state/commands
import ./state/gift
import ./state/presses
import ./state/screen
import ./state/theater
import ./views/dock { Dock }
import ./views/invitation { Invitation }
import ./views/plan { Plan }
import ./views/sky { Sky }
import ./views/top_bar { TopBar }
import ./views/transport { SecondsLeft, Transport }

// The built page works in any folder of any site.
const config = site.Config { base: "./" }

view Page() {
  <main class="dark" on.mount={presses.watch()} on.keydown={commands.press(event)}>
    <Sky/>
    match screen.current {
      :studio | :plan => {
        <TopBar/>
        <Dock/>
        if screen.current is :plan { <Plan/> }
      }
      :invitation => <Invitation/>
      :show(show) => {
        <SecondsLeft/>
        <Transport message={show.card.message}><WayOut/></Transport>
      }
    }
    <dialog.ConfirmDialog/>
    <toasts.ToastList/>
    <tooltips.Tooltips/>
  </main>
}

view WayOut() {
  if gift.is_open {
    <button on.click={gift.close()}><Icon name={icons.pencil}/>"Make your own"</button>
  } else {
    <button on.click={theater.leave()}><Icon name={icons.pencil}/>"Keep drawing"</button>
  }
}
