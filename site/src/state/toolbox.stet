// The tool that's in hand, and its options.
import ../art/figure { Figure }
import ../art/lettering
import ../art/stamps { Stamp }
import ../rules/camera { Frame }
import ../rules/drawing { Ink }
import ./typing { Field }

const letter_height = 90.0

pub type Tool = pen | words | stamp | eraser

pub var tool = Tool.pen
pub var ink = Ink.gold
pub var words = ""
pub var stamp = Stamp.heart
pub var percent = 100

// This is true from when a figure is placed until an option changes, so its preview can step aside.
pub var has_just_placed = false

// What a press on the sky would place.
pub fn figure_for(frame: Frame) -> Figure? {
  scale = F64(@percent) / 100.0
  chosen = match @tool {
    :words => lettering.write_lines(@words, @ink, letter_height, 2.0 * frame.half_width / scale)
    :stamp => @stamp.figure(@ink)
    :pen | :eraser => return none
  }

  if chosen.curves.is_empty() { return none }
  chosen.transformed(scale: scale)
}

pub fn choose_tool(chosen: Tool) { (@tool, @has_just_placed) = (chosen, false) }
pub fn choose_stamp(chosen: Stamp) { (@stamp, @has_just_placed) = (chosen, false) }
pub fn set_words(typed: Str) { (@words, @has_just_placed) = (typed, false) }
pub fn resize(chosen: Int) { (@percent, @has_just_placed) = (chosen, false) }

pub fn add_letter(letter: Str) {
  if (@words + letter).utf16_size() <= Field.words.limit { set_words(@words + letter) }
}

// Someone who picks a color wants to draw with it, and not to go on erasing.
pub fn choose_ink(chosen: Ink) {
  @ink = chosen
  choose_tool(if @tool == :eraser { :pen } else { @tool })
}

// People often want several stars, but seldom the same name twice.
pub fn note_placed() {
  @has_just_placed = true
  if @tool == :words { @words = "" }
}
