// The pictures of a show that's being made, and which of them is being worked on.
import ./drawing { Drawing, Pictures, max_pictures }

pub type Strip { pub readonly pictures: Pictures, pub readonly current: Int }
  claim 0 <= @current < @pictures.size

pub fn Strip.new(take pictures: Pictures) -> Strip { Strip { pictures, current: 0 } }

pub fn Strip.drawing(self) -> Drawing { @pictures[@current] }

pub fn Strip.choose(edit self, index: Int) {
  require 0 <= index < @pictures.size
  claim @current == index and identical(@pictures, old @pictures)

  @current = index
}

pub type Change = redraw(Drawing) | add | duplicate | remove | earlier | later

pub fn Strip.allows(self, change: Change) -> Bool {
  match change {
    :redraw(drawing) => drawing != @drawing()
    :add | :duplicate => @pictures.size < max_pictures
    :remove => @pictures.size > 1
    :earlier => @current > 0
    :later => @current < @pictures.size - 1
  }
}

pub fn Strip.changed(self, change: Change) -> Strip {
  require @allows(change)
  claim never panics

  // Whatever is done to one picture, the others are all still there, as they were and in order.
  claim match change {
    :redraw(_) | :earlier | :later => others(result) == others(self)
    :add | :duplicate => others(result) == @pictures
    :remove => result.pictures == others(self)
  }

  claim match change {
    :redraw(drawing) => result.current == @current and result.drawing() == drawing
    :add => result.current == @current + 1 and result.drawing().is_empty()
    :duplicate => result.current == @current + 1 and result.drawing() == @drawing()
    :remove => result.current == min(@current, @pictures.size - 2)
    :earlier => result.current == @current - 1 and result.drawing() == @drawing()
    :later => result.current == @current + 1 and result.drawing() == @drawing()
  }

  var pictures: List<Drawing> = @pictures, current = @current
  match change {
    :redraw(drawing) => pictures[current] = drawing
    :add | :duplicate => {
      current += 1
      pictures.insert(current, if change is :add { Drawing() } else { @drawing() })
    }
    :remove => {
      _ = pictures.remove(current)
      current = min(current, pictures.size - 1)
    }
    :earlier | :later => {
      current += if change is :earlier { -1 } else { 1 }
      pictures.swap(@current, current)
    }
  }

  Strip { pictures, current }
}

spec fn others(strip: Strip) -> [Drawing] {
  strip.pictures[..strip.current] + strip.pictures[strip.current + 1..]
}

// Takes the pictures as another tab has left them. The current one is followed to its new place, if
// it can be told from the rest.
pub fn Strip.adopting(self, take pictures: Pictures) -> Strip {
  drawing = @drawing()
  is_unique = @pictures.count(it => it == drawing) == 1 and pictures.count(it => it == drawing) == 1
  found = if is_unique { pictures.find(drawing) } else { none }
  current = found else min(@current, pictures.size - 1)
  Strip { pictures, current }
}
