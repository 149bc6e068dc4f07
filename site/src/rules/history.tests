import ./sketches { blue_dot, gold_line, red_line }

test "Undo and Redo go back to the picture that a step changed, whichever was chosen since" {
  var history = History(Strip([gold_line(), red_line()]))
  history.choose(1)
  expect not history.can_undo()
  history.take_step(:redraw(blue_dot()))
  history.choose(0)
  history.undo()
  expect history.strip().drawing() == red_line() and not history.can_undo()
  history.choose(0)
  history.redo()
  expect history.strip().drawing() == blue_dot() and not history.can_redo()
}

test "a change that the strip doesn't allow is no step" {
  var history = History(Strip([gold_line()]))
  history.take_step(each(Change.remove, Change.redraw(gold_line())))
  expect history.strip() == Strip([gold_line()]) and not history.can_undo()
}
