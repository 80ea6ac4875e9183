// Why a shoot refuses a change. Some reasons share a code, and differ only in their message.
import error

pub table Refusal  | status: u16 | code: error.Sentence | message: error.Sentence {
  // Changes of several kinds
  not_found        | 404         | "not_found"          | "it wasn't found"
  in_a_chair       | 409         | "in_a_chair"         | "a job that's under way has to end first"
  filming          | 409         | "filming"            | "the scene that's being filmed has to be wrapped or postponed first"

  // Editing the plan
  unknown_actor    | 409         | "unknown_actor"      | "the cast names an actor that the production doesn't have"
  unknown_look     | 409         | "unknown_look"       | "the cast names a look that the production doesn't have"
  in_a_scene       | 409         | "in_a_scene"         | "a scheduled scene still needs it"
  full             | 409         | "full"               | "the production has no room for that"

  // A new order
  wrong_scenes     | 409         | "wrong_scenes"       | "the order has to name each scheduled scene once"
  wrong_last_scene | 409         | "wrong_scenes"       | "today can only end at a scheduled scene, while a sheet is in force"

  // Recording a step as already on
  unknown_step     | 409         | "unknown_step"       | "that isn't a step of the look for the actor's first scheduled scene"
  not_today        | 409         | "not_today"          | "the actor is off, or their first scene isn't today's"
  still_wearing    | 409         | "still_wearing"      | "something that the actor wears has to come off first"
  out_of_order     | 409         | "out_of_order"       | "a step that it must follow has to be on first"

  // Recording a step as not on
  not_worn         | 409         | "unknown_step"       | "the actor wears no step of that name"
  covered          | 409         | "out_of_order"       | "a step that's bound to follow it is still on"

  // The camera
  not_ready        | 409         | "not_ready"          | "not everyone in the scene is here and wearing their look"
  not_filming      | 409         | "not_filming"        | "that scene isn't being filmed"
}

pub fn Refusal.to_error(self) -> error.Error { error.new(@status, @message, @code) }
