// A show that someone has sent. All of it is in the link's fragment, which reaches no server.
import browser
import router
import ../rules/card { Card }
import ../rules/show { Show, performs }
import ./theater

const prefix = "show="

live code: Text? = router.fragment().strip_prefix(prefix)

pub live is_open = @code is not none

// This is none if the link is damaged.
pub live card = read_card()

fn read_card() -> Card? {
  sent = try Card.decode(try @code)
  if sent.is_empty() { none } else { sent }
}

pub fn link_to(sent: Card) -> Text {
  "{window.origin}{window.location.pathname}#{prefix}{sent.without_empty_pictures().encode()}"
}

pub fn light_fuse() {
  claim never uses theater.launch except [put_on]

  if @card is some(card) { put_on(card) }
}

fn put_on(sent: Card) {
  // The friend sees the pictures and the message that were sent, with the sender's settings.
  claim before theater.launch(show) { performs(show, sent) }

  if Show.of(sent) is some(show) { theater.launch(show) }
}

pub fn close() { router.push("#") }

// Back, or another link, mustn't leave the last address's show playing.
task follow_address {
  restart on @code

  theater.leave()
}
