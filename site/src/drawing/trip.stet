// Gives times, in milliseconds, to a knocked boulder's run. It rolls and drops at one steady speed.
import ./glide { Glide }
import ./point { Point }
import ../rules/boulders { Run }

pub const boulder_time_per_square = 45.0

// `start` is the time of the blow.
pub data Trip { start: F64, run: Run }

pub fn Trip.squares(self) -> Int { @run.path.size - 1 }

fn Trip.time_after(self, squares: Int) -> F64 { @start + boulder_time_per_square * F64(squares) }

// When the boulder stops.
pub fn Trip.end(self) -> F64 { @time_after(@squares()) }

// It lasts a square's time past its end, so that a film has a few frames of the boulder lying just
// on its square before the next wriggle is offered.
pub fn Trip.is_over(self, time: F64) -> Bool { time >= @time_after(@squares() + 1) }

// Where the boulder's middle is, at a time after the blow.
pub fn Trip.middle_at(self, time: F64) -> Point {
  gone = (time - @start) / boulder_time_per_square
  passed = gone.floor().to_int_clamped(0, @squares() - 1)
  share = min(gone - F64(passed), 1.0)
  Point.middle_of(@run.path[passed]).toward(Point.middle_of(@run.path[passed + 1]), share)
}

// There's one for each square that it moves.
pub fn Trip.glides(self) -> List<Glide> {
  List.filled_by(@squares(), i => Glide {
    start: @time_after(i),
    end: @time_after(i + 1),
    middles: [Point.middle_of(@run.path[i])],
    shift: Point.at(@run.path[i + 1]) - Point.at(@run.path[i]),
  })
}

// The boulder, lying where it has stopped.
pub fn Trip.rest_until(self, time: F64) -> Glide {
  Glide { start: @end(), end: time, middles: [Point.middle_of(@run.end())] }
}

// Whether it would meet any of the others, if they were all put off by `wait`.
pub fn Trip.meets(self, others: [Glide], wait: F64) -> Bool {
  // Only the gap between them matters, and it's less work to bring this one trip forward.
  sooner = Trip { ..self, start: @start - wait }
  sooner.glides().any(own => others.any(other => own.meets(other)))
}
