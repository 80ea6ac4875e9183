# Notes

## Open questions about the spec

None.

## Rules that must always hold

1. An actor is never in two chairs at once, or in a chair while they're being filmed. An artist has
   one actor at a time.
2. No step of a look is done before the steps that it must follow, and nothing is pulled off from
   under a step that had to follow it.
3. A scene is called ready only when everyone in it wears the right look, whole, and nothing else, and
   its steps went on in an order that the look allows.
4. Nobody's look is taken off while an earlier scheduled scene still needs it.
5. A free artist gets the actor whose scene comes first, and among those the one with the most work
   left. They only get work for today's scenes, and are never left idle while there's a job for one of
   those that they could start.
6. Only a production's crew can see or change it, and only its assistant directors can change the plan.
   A director only works the camera, and an artist only their own chair. Every job belongs to an artist
   on the crew.
7. Work that was reported isn't lost in a crash, or counted twice if it's reported again.
8. Dropping an order from a look never makes a ready scene unready, whichever look a shared step first
   went on for.
9. Nobody who has left a crew gets an old reply from that production, not even to their founding of it,
   except to their own deleting of it.
10. A sheet can be kept: once it's in force, until its first call, its first shot or any change, each of
    its scenes' `could_start` equals its `planned_start`.
11. Nobody who's off is given to an artist, or counted as ready.
12. A step that's recorded as already on counts just as one that an artist finished.
13. Recording a step changes nothing but what that actor wears, and a refusal changes nothing.
14. An artist who is putting on a step is told that it's needed just when it could stay on for the actor's
    first scene, and that scene is today's.
15. `not-on` changes nothing but that one step of that actor, and a refusal changes nothing.
16. Nothing is ever counted as worn without the steps that it's bound to follow underneath it.

## Other rules

- An actor is always prepared for the first scene that they're still in, even if that undoes a later
  scene's look. If that scene isn't today's, nothing goes on or comes off.
- A new shooting order is never refused for work that's under way, since rule 4 is applied when a job is
  handed out. The job stays with its artist, and shows that it's no longer needed if they ask, so they
  can hand it back. If they finish a removal, just that part is put on again.
- All that's in the way of a look comes off before any of it goes on.
- A step that's recorded as already on counts as having gone on just then, after all else that's worn.
  So it's refused with `out_of_order` if a step that it must follow isn't on. If it really did go on first,
  it's left unrecorded, and an artist is sent to do it after the other.
- Actors who tie are taken in order of name. If several of an actor's steps could start, the artist gets
  the first that the look lists, or for a removal the last that went on.
- An actor with no more scenes stays as they are until the new day, in case a scene is added.
- Editing a step's name or department has it redone on everyone who wears it.
- A step that's worn or going on is bound by every order that it was put on under. It counts for its
  look, or for another that shares it, while that look's `after` asks for those orders or fewer.
- If an edit adds an order to a step that's worn or going on for that look, it counts as kept if the part
  that it names went on earlier, is still on, and isn't being taken off by an artist just then. It binds
  the step from then on. Any other added order has the step redone, even if that removal is handed back.
- The same goes for a shared step that's worn or going on for another look, if it counted for the edited
  look just before the edit, that look still shares it, and the actor has that look in a scheduled scene,
  today's or not. The order then binds it for every look, and binds a spoiled step too.
- A step comes off before each step that it's bound to follow, even if its look has dropped that order.
  So it's redone if one of those has to come off.
- Editing a step's minutes or `shared` applies at once to everyone who had it put on for that look,
  whatever happens to its `after`, and redoes nothing for that look. A job that's under way keeps its
  due time.
- A shared step that stays on belongs to the look that it went on for. It comes off in that look's
  minutes, and is redone for another look if either of the two stops sharing it.
- A worn step that missed an edit under an earlier release is updated when its look is next saved. A
  shared one from before steps recorded their look is treated as another look's, so it gets no edits but
  an added order that was kept.
- One scene is filmed at a time. It can't be edited or removed meanwhile, and a new order doesn't take
  its cast away.
- A new day records that everyone went home and wears nothing, which is the one way to lose a look that
  the next scene needs. It's refused while a job or a scene is under way, whatever is wrong with its
  sheet. It keeps the schedule. Without a sheet it keeps the call times too, so everyone counts as here
  until they're given new ones, even those who were off.
- A sheet is drafted with everyone called 12 hours before the first shot. Then each actor in turn, in the
  queue's reverse order, gets the latest quarter-hour at which no scene starts later than it did then,
  even if an earlier one would make a scene late. So a scene can end up starting earlier.
- A draft counts a scene that's being filmed as scheduled. If several refusals apply, it gets the first
  of `wrong_scenes`, `unstaffed`, `too_long` and `too_big`.
- The sheet that a new day puts in force is for the plan and the artists as they are when it's saved. If
  they change while it's being drafted, it's drafted again, for as long as the request's 30 seconds last.
- A new day's body may be left out. One that's malformed or has an unknown field gets 400, so a misspelled
  `first_shot` doesn't start a day with no sheet.
- A stray query parameter gets its 400 before the crew, the role or an `Idempotency-Key` is looked at, but
  after a 401. Other reads than a draft, and routes that aren't a production's, ignore one.
- Today's scenes are always the first ones in the schedule. Once they're all wrapped or removed, only an
  order's `last_scene` or a new day adds any.
- A scene that's edited keeps its `planned_start` and its place in today, and one that an order leaves out
  of today keeps its `planned_start`. A scene that's removed or wrapped, and then saved again, is new.
- An actor who is added while a sheet is in force isn't off.
- A look or an actor can't be removed while a scheduled scene needs it, nor an actor who is in a chair.
- An artist with a job can't be dismissed or given another role. One with no departments is off duty.
- Anyone can join, and an assistant director can hire any member by name, without asking. Nobody can
  change their own seat or leave, so there's always an assistant director.
- A founder who is dismissed still has that production counted among their 50.
- An artist who hands a job back gets the same actor again, until an assistant director moves that
  actor's call time. An abandoned job holds its actor until an assistant director ends it. Nothing
  flags a missing actor or an abandoned job.
- A job never ends by itself. The forecast takes an overdue job or scene to end now, and supposes that
  scenes are shot in order and that free artists ask at once, those with the fewest departments first.
- A scene is suggested for meanwhile only from the first shot on, while the camera is idle and the first
  scene isn't ready. It's the earliest of those that cost least, and needn't be today's. At most ten are
  forecast, likeliest first, so with more ready scenes than that a cheaper one can be missed. The delay is
  rounded down, and is 0 if the first scene has no `could_start`.
