import ./grid { Space }

pub const last_turn = 40
pub type Turn = Int where 1 <= it <= last_turn

pub const full_marks = 200
pub const cost_of_a_turn = 3
pub const cost_of_a_step = 4
pub const cost_of_a_cone = 10

pub fn points(turn: Turn, space: Space) -> Int {
  // Even the worst space on the last turn beats not parking at all.
  claim result > 0

  full_marks - cost_of_a_turn * turn - cost_of_a_step * grid.steps_from_door(space)
}

pub proof fn sooner_scores_more(sooner: Turn, later: Turn, space: Space) {
  require sooner < later

  claim points(sooner, space) > points(later, space)
}

pub proof fn nearer_scores_more(turn: Turn, nearer: Space, farther: Space) {
  require grid.door.steps_to(grid.cell_of(nearer)) < grid.door.steps_to(grid.cell_of(farther))

  claim points(turn, nearer) > points(turn, farther)
}

expect points(10, 30) == 166  // D1 is one step from the door.
expect points(40, 79) == 12   // H10 is the farthest.
