// What someone sees when they open a link. It keeps the picture a surprise.
import icons { Icon }
import ../state/gift

pub view Invitation() {
  <section class="invitation">
    if gift.card is some(card) {
      <h1>"Someone made you " <em>"fireworks"</em></h1>
      <p>"Keep your eyes on the sky for {card.settings.countdown.seconds} seconds."</p>
      <button class="primary launch" autofocus on.click={gift.light_fuse()}>
        <Icon name={icons.flame}/>"Light the fuse"
      </button>
    } else {
      <h1>"This one's a " <em>"dud"</em></h1>
      <p>"Part of the link seems to be missing. Ask whoever sent it to send all of it again."</p>
      <button class="primary launch" on.click={gift.close()}>"Make your own"</button>
    }
  </section>
}
