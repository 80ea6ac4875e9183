// What a shoot keeps of the call sheet that's in force. The calls are kept by its actors.
import ./looks { Name }

// Today's scenes are the first `scene_count` in the schedule. So an actor who is in any of them is
// being prepared for one of them.
pub data Day { first_shot: Moment, scene_count: Size, planned_starts: Map<Name, Moment> = Map() }

// The day once the scene at this position has left the schedule. Another of that name would be new.
pub fn Day.without(self, at: Size, scene: Name) -> Day {
  // The other scenes are today's if they were, and keep their planned starts.
  claim result.first_shot == @first_shot and every other: Size {
    (other < result.scene_count) == (other + (if other < at { 0 } else { 1 }) < @scene_count)
  }

  claim every name: Name {
    result.planned_starts.get(name) == if name == scene { none } else { @planned_starts.get(name) }
  }

  var day = copy self
  if at < day.scene_count { day.scene_count -= 1 }
  day.planned_starts.swap_remove(scene)
  day
}
