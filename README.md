# Hair, Makeup and Wardrobe

An HTTP service for a film set. An assistant director enters the looks, the cast and the shooting
order. Each free artist asks for their next actor, and gets the one whose scene comes first and who
has the most work left. When the order changes, so does the work. The director's board says when each
scene could start, and which ready scene to shoot meanwhile. A call sheet says when each actor should
come in.

## Running it

The service is meant for a production company's private network, and not for the open internet, because
joining and hiring are open. Anyone who can reach it can join, and fill 50 productions with several MB
each, all held in memory. They can also hire any member by name, who isn't asked and can't leave.
No name is verified, not even an email address: it belongs to whoever joined with it first. So ask a person
what name they joined with before you hire them.

`stet build` writes the server to tmp/main. It listens on `HOST` and `PORT` (127.0.0.1:8080), and
keeps its data in the folder `DATA` (data). With it running:

```sh
join() { curl -s 127.0.0.1:8080/join --json '{"name":"'$1'","password":"a long password"}' | field token; }
call() { curl -s -H "Authorization: Bearer $1" -X $2 127.0.0.1:8080$3 ${4:+--json} ${4:+"$4"}; }
field() { sed 's/.*"'$1'":"\([^"]*\)".*/\1/'; }

ann=$(join ann) bo=$(join bo)
film=/productions/$(call $ann POST /productions '{"title":"Dawn"}' | field id)
call $ann PUT $film/crew/bo '{"role":"artist","departments":["hair","wardrobe"]}'
call $ann PUT $film/actors/Ada '{}'
call $ann PUT $film/looks/ball '{"steps":[
  {"name":"gown","department":"wardrobe","minutes":10,"removal_minutes":5},
  {"name":"updo","department":"hair","minutes":30,"removal_minutes":5,"after":["gown"]}]}'
call $ann PUT $film/scenes/12A '{"minutes":45,"cast":{"Ada":"ball"}}'

job=$(call $bo POST $film/next | field id)   # Put Ada's gown on.
call $bo POST $film/jobs/$job/finish
call $ann GET $film/board                    # Scene 12A could start in 30 minutes.
```

## The API

`POST /join` and `POST /login` take a `name` and a `password`, and return a bearer `token`, which
`POST /logout` ends. `GET /productions` lists yours (pass its `next` as `?from=` for more), and
`POST /productions` takes a `title` and makes you its assistant director (AD). The rest are under
`/productions/:id`:

| Route | Who | Body, or what it does |
|-|-|-|
| `GET /crew`, `/plan`, `/board` | Crew | Shows the crew, the looks, actors and scenes, or the board |
| `GET /call-sheet` | Crew | Drafts a sheet for `?first_shot=`, from `first_scene` to `last_scene`, or else all |
| `PUT /crew/:name` | AD | `role` (`assistant_director`, `director` or `artist`), and an artist's `departments` |
| `PUT /looks/:name` | AD | `steps`, described below |
| `PUT /actors/:name` | AD | An optional `call_time`, in RFC 3339, before which they aren't here. They stop being off |
| `POST /actors/:name/already-on` | AD | `step`: records that a step of the look for their first scheduled scene is on, with no job |
| `POST /actors/:name/not-on` | AD | `step`: corrects the record, so that they no longer wear that step, with no job |
| `PUT /scenes/:name` | AD | `minutes` to shoot, and a `cast` of actor to look. A new scene goes last |
| `DELETE` any of those four, or the production | AD | Removes it |
| `PUT /order` | AD | `scenes`: every scheduled scene's name, in the new order. An optional `last_scene` ends today there |
| `POST /new-day` | AD | Records that everyone went home and wears nothing. `first_shot`, with an optional `last_scene`, puts that sheet in force and returns it |
| `POST /next` | Artist | Starts and returns a job, or the one that they already have. 204 if there's none |
| `POST /jobs/:id/progress` | Its artist, AD | `minutes_left`. The reply's `is_needed` is false if the plan has moved on |
| `POST /jobs/:id/finish` | Its artist, AD | The step is done |
| `POST /jobs/:id/hand-back` | Its artist, AD | `started`: if true, that part is spoiled and has to come off |
| `POST /scenes/:name/start` | Director, AD | Films a ready scene, in or out of order |
| `POST /scenes/:name/wrap` | Director, AD | It's shot, and leaves the schedule |
| `POST /scenes/:name/postpone` | Director, AD | Filming stops, and it keeps its place |

A **step** has a `name`, a `department` (`hair`, `makeup` or `wardrobe`), `minutes` and
`removal_minutes`. Its `after` names steps above it that must go on first, and so come off last. With
`"shared": true` it stays on between looks that have a shared step with the same name and department,
if the next look's `after` asks for no other orders, and nothing that it's bound to follow has to come
off. Correcting a look's `after` redoes nothing for that look if the edit drops an order, or adds one that
was kept anyway. For a shared step that went on for another look, an added order only counts if the actor
has the edited look in a scheduled scene. NOTES.md has the exact rules.

A step that's recorded as **already on** counts just as one that an artist finished, even before the
actor's call time. Recording it again changes nothing. It's refused with 409 and the first of these that
applies, even if it's on:
- `unknown_step` if the actor has no scheduled scene, or that look has no such step.
- `not_today` if the actor is off, or that scene isn't today's.
- `in_a_chair` if they have a job under way.
- `filming` if they're being filmed.
- `still_wearing` if something has to come off first, such as a part of another look, or a spoiled one.
- `out_of_order` if a step that it must follow isn't on. Record that one first.

**Not on** corrects a step that the actor is counted as wearing, whether it was recorded, finished or
spoiled. It's no removal, so it takes no minutes, and works whichever scene needs the step, or if none does.
It's refused with 409 and the first of these that applies:
- `unknown_step` if they wear no step of that name.
- `in_a_chair` if they have a job under way.
- `filming` if they're being filmed.
- `out_of_order` if a step that's bound to follow it is still on. Correct that one first.

The **board** gives each scene's `is_ready`, `could_start` and `waiting_for`, and the job in each of
the `chairs`. `meanwhile` is a ready scene, with the `delay_minutes` that it would cost the first one.
`could_start` is null from the first scene that needs an `unstaffed` department or someone who's off, or
that isn't today's. Each scene also has `is_today` and its sheet's `planned_start`, and `to_call` lists
those who are off and in today's scenes. No `could_start` is earlier than the first shot, and there's no
`meanwhile` until then.

A **call sheet** has `scenes` (`name` and `start`) and `calls` (`actor` and `call_time`). It's the board's
forecast for those scenes alone, with the present artists and everyone starting in nothing. Each actor
gets the latest call, in quarter-hours from `first_shot`, that starts no scene later than if everyone came
12 hours early. Write a `+` in the query's time as `%2B`. A sheet is refused with 409 and:
- `wrong_scenes` if a scene is unknown, there are none, or the last comes before the first.
- `unstaffed` if the work needs a department that has no artist.
- `too_long` if even those early calls leave the first scene late, or another starts over 24 hours after it.
- `too_big` if its size is over 300,000. To get the size, count 1 for each appearance in its scenes and 1
  for each step of that appearance's look, and multiply by the number of its actors. Twelve scenes that
  each have 60 actors in five-step looks come to 259,200, and took under half a second in our trials. The
  slowest sheet that we found took 4 s, and by the time of one try, none could take more than about 18 s.

While a sheet is **in force**, those whom it doesn't call are off, and have `"is_off": true` in the plan.
Artists only get work for today's scenes, which start as the sheet's. After a new order, today runs through
the last of them, or through its `last_scene`, which gets `wrong_scenes` if there's no sheet. A new scene
isn't today's, but any ready scene can be filmed at any time. A new day with no `first_shot` ends the sheet.

An error is `{"error": code, "message": text}`. A write that repeats an `Idempotency-Key` header gets
its first reply, or 404 if its caller is no longer on that crew. That goes for founding a production too,
but deleting one can always be repeated.

A write to `/productions/:id`, or under it, gets 400 if it has any query parameter, and changes nothing. A
draft gets 400 for a parameter that it doesn't know.

A body has up to 64 KiB. A name has up to 80 bytes, and no slash unless it's a step's. Minutes run
from 0 to 1,440. A member can found 50 productions. Each has room for 100 crew, 200 actors, 300 looks of
20 steps, and 100 scheduled scenes with 2,000 appearances. With all of those actors, looks and scenes,
the board takes about 1.5 s, or up to 3 s if everyone is dressed or it has many ready scenes to compare.

## What's proved, and what's tested

These are proved, for every plan and every order of events.

Chairs and the queue:
- An actor is in one chair at most, isn't moved from it to another artist's, and isn't in it while being
  filmed. An artist has one actor at a time.
- A free artist is never left idle while they could start a job for one of today's scenes, and gets no job
  for any other. They get the actor whose first scene is earliest, then the one with the most minutes of
  work left, then the first by name.
- Until an actor's look is on, there's always a step that can go on or come off next. If there are several
  in the artist's departments, it's proved that they get one of them. That it's the first that the look
  lists, or for a removal the last that went on, is only tested.
- An artist is only sent to take off a step that's spoiled, or doesn't count for the look in the actor's
  first scene, or had to go on after such a step. This rests on a check that runs as each job starts. If the
  plan changes afterwards, the job goes on.
- A job that puts a step on has `is_needed` just when the actor's first scene is today's, and the finished
  step could stay on for its look, whatever else has to come off. A removal has it just when that part
  could start coming off now, for such a scene.

What actors wear:
- A look has just the steps, minutes and order that it was given. No step is ever worn twice, or without
  the steps that it must follow underneath it.
- A step goes on or comes off only when a job ends, when it's recorded as already on or as not on, or on a
  new day. A job changes only its own step, which goes on or comes off if it's finished, is spoiled if it's
  half done, and is otherwise left as it was.
- `already-on` gets the first refusal above that applies, and otherwise succeeds. A refusal or a repeat
  changes nothing. Any other record leaves the actor wearing just what an artist's finishing that step
  would have, and changes nothing else. Until something else changes, no artist is then sent to do that
  step for them, or to take anything off them.
- `not-on` gets the first of its refusals that applies, and then changes nothing. Otherwise that actor loses
  that one step, and nothing else changes.
- Saving a look updates the minutes and sharing of its steps that are worn or under way. Those steps keep
  every order that they had, and gain an added one just if it was kept anyway. Another look's shared step
  gains such an order too, just if it counted for this look, this look still shares it, and the actor has
  this look in a scheduled scene. Nothing else about any actor changes. That it leaves other looks' minutes
  and sharing alone is only tested.
- An actor who wears a look, has it in a scheduled scene and isn't in a chair still wears it after an edit
  that keeps its steps and their sharing, and only asks for orders that were kept.
- An edit that only drops orders takes nobody out of any look that they wear. This doesn't cover two things
  that earlier releases saved: a worn step that missed an edit to its minutes or sharing, and shared steps
  that don't record which look they belong to.

Scenes and days:
- A scene counts as ready, on the board too, exactly when its cast have all arrived, are out of their
  chairs, and wear their whole looks and nothing else. A step only counts if it went on in an order that
  its look allows. NOTES.md says which steps count after an edit or a change of look.
- Only a ready scene can be started, or is suggested for meanwhile. While the camera is idle, starting one
  is never refused.
- A new order that names each scene once is accepted and followed, and loses no scene, unless it has a
  `last_scene` that's unknown, or has one while no sheet is in force. One that's refused moves nothing.
- A new day leaves everyone wearing nothing, and keeps the schedule. Without a sheet, it keeps the call
  times too, and leaves nobody off.
- Putting a sheet's calls in force gives them to just those actors, and the rest are off. Nobody who's off
  has a call, is in a chair or counts as ready, and they stay off until they're saved or there's a new day.
  `to_call` is worked out as just those who are off and in today's scenes, by name.
- While a sheet is in force, a new scene isn't today's, and removing a scene doesn't change which of the
  others are. A new order ends today at its `last_scene`, or else at the last of the scenes that were today's.
- Within a day, the first shot and the planned starts never move. No `could_start` is earlier than the first
  shot, and nothing is suggested for meanwhile until then.

Who sees what:
- A production's title and plan are only read for a member of its crew, or to check the rules below.
- A repeated write only gets its first reply after a check of the crew has passed, unless it's deleting a
  production. That it checks the right crew, and refuses someone who has left, is only tested.

Proved for every route, and checked again on every save:
- Only its crew changes a production, and only an AD changes its crew or its plan, which includes the
  sheet and who's off.
- Of the rest, a director can only start, postpone or wrap filming, and an artist can only change the
  job and the outfit of the actor in their own chair.
- A job only goes to an artist on the crew, who stays one until it ends.

Where the proofs stop: they're about calls that return, so they don't rule out a panic, which would
fail that request and save nothing. They trust Stet's store and its sign-in. That a route passes on the
right values, such as the time, the artist's departments or how a job ended, is only tested. What an actor
wears means what was reported or recorded, and a recorded step is taken to have gone on just then.

Only checked at run time: the limits on a member's productions and on a crew's size, and that a sheet's
calls start no scene later than the early ones did.

Only tested:
- That a change of look ends, in the minutes that were promised. The queue is also compared with a
  separate model.
- The forecast and the delay (against a day that's played out), who asks first in it, the delay's
  rounding, and which ready scene is suggested.
- That a sheet can be kept, and that each call is the latest. Calls are tried on a quicker copy of the
  forecast, which is compared with the real one, and whole sheets are compared with a slow model.
- A sheet's refusals and its time, that a new day puts in force the sheet that it returns, even if the plan
  changes meanwhile, and the board's `is_today`, `planned_start` and `to_call`, and its null times.
- That an edit to the plan is saved as it was sent, and the limits on a plan's size.
- That each role is let into its own routes, and the status and JSON of each reply.
- That any name that can join can be hired and dismissed, and that a stray query parameter is refused.
- That no reply tells an outsider that a production exists, or what it's doing. How long a reply takes
  isn't tested.
- Artists asking at once, crashes and retries, who gets a repeated write's first reply, and the built
  server at its largest plan.
