// What a shoot keeps of the call sheet that's in force. The calls are kept by its actors.
import ./looks { Name }

// Today's scenes are the first `scene_count` in the schedule. So an actor who is in any of them is
// being prepared for one of them.
pub data Day { first_shot: Moment, scene_count: Size, planned_starts: Map<Name, Moment> = Map() }

// The day once the scene at this position has left the schedule. Another of that name would be new.
pub fn Day.without(self, at: Size, scene: Name) -> Day {
  var day = copy self
  if at < day.scene_count { day.scene_count -= 1 }
  day.planned_starts.swap_remove(scene)
  day
}
