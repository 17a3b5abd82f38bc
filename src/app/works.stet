// Ordering work on a plot, and letting the years pass.
part of app

// If the cursor isn't on spare ground, it goes to some.
pub fn App.begin_building(edit self) {
  if @plot() is not :spare {
    @cursor.plot = @game.estate.plots.find_where(plot => plot is :spare)
      else return @refuse("No ground is spare. Empty a block and demolish it first.")
  }

  @mode = :choosing_design
}

pub fn App.build(edit self, design: Design) {
  claim is_undoable(old self, self)

  @mode = :browsing
  var next = copy @game
  next.build(@cursor.plot, design) catch obstacle { return @refuse(words.obstacle(obstacle)) }
  @go_on_to(next)
}

pub fn App.demolish(edit self) {
  claim is_undoable(old self, self)

  var next = copy @game
  next.demolish(@cursor.plot) catch obstacle { return @refuse(words.obstacle(obstacle)) }
  @go_on_to(next)
}

pub fn App.end_year(edit self) {
  claim is_undoable(old self, self)
  claim rules.is_a_year_on((old @game).estate, @game.estate)

  var next = copy @game
  next.end_year()
  @go_on_to(next)
  @keep_cursor_indoors()
}

pub fn App.finish(edit self) {
  claim is_undoable(old self, self)

  var next = copy @game
  if not next.finish() {
    return @refuse("The work isn't finished while an old block is there.")
  }

  @go_on_to(next)
}
