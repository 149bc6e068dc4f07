// Which screen is showing. Whatever differs from one screen to another asks here.
import ../rules/show { Show }
import ./gift
import ./inspector
import ./theater

// The firing plan opens over the studio, whose controls stay where they are.
pub type Screen = studio | plan | invitation | show(Show)

pub live current: Screen = if theater.show is some(show) {
  :show(show)
} else if gift.is_open {
  :invitation
} else if inspector.is_open {
  :plan
} else {
  :studio
}

// While this is true, one's own pictures are out of sight, and can't be changed.
pub live is_watching = @current is :invitation | :show(_)
