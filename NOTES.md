# Notes

## Open questions about the spec

None.

## Rules that must always hold

Chairs and the queue:

1. An actor is never in two chairs at once, or in a chair while they're being filmed or are off. An
   artist has one actor at a time.
2. A free artist gets the actor whose scene comes first, and among those the one with the most work
   left. They only get work for today's scenes, and are never left idle while there's a job for one of
   those that they could start.
3. An artist who is putting on a step is told that it's needed just when it could stay on for the actor's
   first scene, and that scene is today's.

What actors wear:

4. No step is done, or counted as worn, without the steps that it's bound to follow underneath it. So
   nothing is pulled off from under such a step.
5. Nobody's look is taken off while an earlier scheduled scene still needs it.
6. A step that's recorded as already on counts just as one that an artist finished. Recording a step, as
   already on or as not on, changes nothing but that one step of that actor, and a refusal changes nothing.

Scenes and sheets:

7. A scene is called ready only when nobody in it is off, and everyone in it wears the right look, whole,
   and nothing else, with its steps put on in an order that the look allows.
8. Dropping an order from a look never makes a ready scene unready, whichever look a shared step first
   went on for.
9. A sheet can be kept: once it's in force, until its first call, its first shot or any change, each of
   its scenes' `could_start` equals its `planned_start`.

Access and storage:

10. Only a production's crew can see or change it. Nobody who has left gets an old reply from it, not even
    to their founding of it, except to their own deleting of it.
11. Only an assistant director (AD) changes the plan. A director only works the camera, and an artist only
    their own chair. Every job belongs to an artist on the crew.
12. Work that was reported isn't lost in a crash, or counted twice if it's reported again.

## Other rules

### The queue and jobs

- An actor is always prepared for the first scene that they're still in, even if that undoes a later
  scene's look. If that scene isn't today's, or they have none, they stay as they are.
- All that's in the way of a look comes off before any of it goes on.
- Actors who tie are taken in order of name. If several of an actor's steps could start, the artist gets
  the first that the look lists, or for a removal the last that went on.
- A new shooting order is never refused for work that's under way, since rule 5 is applied when a job is
  handed out. The job stays with its artist, who can see that it's no longer needed and hand it back. If
  they finish a removal, just that part is put on again.
- A removal is needed just while that part could start coming off, for a first scene that's today's.
- A job never ends by itself, so an abandoned one holds its actor until an AD ends it. An artist who hands
  a job back gets the same actor again, until an AD moves that actor's call time.

### Orders and shared steps

- A step that's worn or going on is bound by every order that it was put on under. It counts for its
  look, or for another that shares it, while that look's `after` asks for those orders or fewer.
- A step comes off before each step that it's bound to follow, even if its look has dropped that order.
  So it's redone if one of those has to come off.
- A shared step that stays on belongs to the look that it went on for. It comes off in that look's
  minutes, and is redone for another look if either of the two stops sharing it.
- A step that's recorded as already on counts as having gone on just then, after all else that's worn. If
  it really went on before one that it must follow, it can't be recorded, and an artist is sent to do it.

### Editing a look

- Editing a step's name or department has it redone on everyone who wears it.
- Editing a step's minutes or `shared` applies at once to everyone who had it put on for that look,
  whatever happens to its `after`, and redoes nothing for that look. A job that's under way keeps its
  due time.
- If an edit adds an order to a step that's worn or going on for that look, it counts as kept if the part
  that it names went on earlier, is still on, and isn't being taken off by an artist just then. It binds
  the step from then on. Any other added order has the step redone, even if that removal is handed back.
- The same goes for a shared step that's worn or going on for another look, if it counted for the edited
  look just before the edit, that look still shares it, and the actor has that look in a scheduled scene,
  today's or not. The order then binds it for every look, and binds a spoiled step too.
- A worn step that missed an edit under an earlier release is updated when its look is next saved. A
  shared one from before steps recorded their look is treated as another look's, so it gets no edits but
  an added order that was kept.

### The plan and the camera

- A look or an actor can't be removed while a scheduled scene needs it, nor an actor who is in a chair.
- One scene is filmed at a time. It can't be edited or removed meanwhile, and a new order doesn't take
  its cast away.

### The board

- The forecast takes an overdue job or scene to end now. It supposes that scenes are shot in order, and
  that free artists ask at once, those with the fewest departments first.
- A scene is suggested for meanwhile only while the camera is idle and the first scene isn't ready. It's
  the earliest of those that cost least, and needn't be today's. At most ten are forecast, likeliest first,
  so with more ready scenes than that a cheaper one can be missed. The delay is rounded down, and is 0 if
  the first scene has no `could_start`.

### Drafting a sheet

- A sheet is drafted with everyone called 12 hours before the first shot. Then each actor in turn, in the
  queue's reverse order, gets the latest quarter-hour at which no scene starts later than it did then,
  even if an earlier one would make a scene late. So a scene can end up starting earlier.
- A draft counts a scene that's being filmed as scheduled. If several refusals apply, it gets the first
  of `wrong_scenes`, `unstaffed`, `too_long` and `too_big`.

### A new day, and today's scenes

- A new day is the one way to lose a look that the next scene needs. It's refused while a job or a scene
  is under way, whatever is wrong with its sheet. It keeps the schedule. Without a sheet it keeps the call
  times too, and those who were off count as here until they're given one.
- A new day's body may be left out. One that's malformed or has an unknown field gets 400, so a misspelled
  `first_shot` doesn't start a day with no sheet.
- The sheet that a new day puts in force is for the plan and the artists as they are when it's saved. If
  they change while it's being drafted, it's drafted again, for as long as the request's 30 seconds last.
- Today's scenes are always the first ones in the schedule. Once they're all wrapped or removed, only an
  order's `last_scene` or a new day adds any.
- A scene that's edited keeps its `planned_start` and its place in today, and one that an order leaves out
  of today keeps its `planned_start`. A scene that's removed or wrapped, and then saved again, is new.
- An actor who is added while a sheet is in force isn't off.

### The crew, and requests

- Nobody can change their own seat, so there's always an AD.
- An artist with a job can't be dismissed or given another role. One with no departments is off duty.
- A founder who is dismissed still has that production counted among their 50, until it's deleted.
- A stray query parameter gets its 400 before the crew, the role or an `Idempotency-Key` is looked at, but
  after a 401.
