// The state of the picker, and what the user can do to it. There are no ports here.
import ./gauging { Gauging }

pub data App {
  gaugings: List<Gauging>,
  // The highlighted row of the table.
  cursor: Size = 0,
}

pub fn App.new(take gaugings: List<Gauging>) -> App { App { gaugings } }
