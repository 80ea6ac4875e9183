# Hair, Makeup and Wardrobe

This is an HTTP service that gets a film's cast through hair, makeup and wardrobe. An assistant director
(AD) enters the looks, the cast and the shooting order. Each free artist asks for their next job, and gets
the actor whose scene comes first and who has the most work left. When the order changes, so does the work.
The director's board says when each scene could start, and which ready scene to shoot meanwhile. A call
sheet says when each actor should come in.

## Running it

The service is meant for a production company's private network, and not for the open internet, because
joining and hiring are open. Anyone who can reach it can join, and fill 50 productions with several MB
each, all held in memory. They can also hire any member by name, who isn't asked and can't leave.
No name is verified, not even an email address: it belongs to whoever joined with it first. So ask a person
what name they joined with before you hire them.

Build the server and start it. It listens on `HOST` and `PORT` (127.0.0.1:8080), and keeps its data in the
folder `DATA` (data).

```sh
stet build && tmp/main
```

## An example

Run these in a second terminal, against a server with no data yet. They need curl 7.82 or later. Your ids
and times will differ, and the longer replies are wrapped here.

Ann and Bo join. Ann founds a production, which makes her its AD, and hires Bo.

```sh
call() { curl -s -H "Authorization: Bearer $1" -X $2 127.0.0.1:8080$3 ${4:+--json} ${4:+"$4"} | awk 1; }
field() { sed 's/.*"'$1'":"\([^"]*\)".*/\1/'; }
join() { curl -s 127.0.0.1:8080/join --json '{"name":"'$1'","password":"a long password"}' | field token; }

ann=$(join ann) bo=$(join bo)
film=/productions/$(call $ann POST /productions '{"title":"Dawn"}' | field id)
call $ann PUT $film/crew/bo '{"role":"artist","departments":["hair","makeup","wardrobe"]}'
```
```json
{"name":"bo","role":"artist","departments":["hair","makeup","wardrobe"]}
```

Ann plans two scenes for Ada, one at a ball and one in the street. These calls print nothing.

```sh
call $ann PUT $film/actors/Ada '{}'
call $ann PUT $film/looks/ball '{"steps":[
  {"name":"gown","department":"wardrobe","minutes":10,"removal_minutes":5},
  {"name":"updo","department":"hair","minutes":30,"removal_minutes":5,"after":["gown"]}]}'
call $ann PUT $film/looks/street '{"steps":[
  {"name":"coat","department":"wardrobe","minutes":5,"removal_minutes":1}]}'
call $ann PUT $film/scenes/1 '{"minutes":45,"cast":{"Ada":"ball"}}'
call $ann PUT $film/scenes/2 '{"minutes":20,"cast":{"Ada":"street"}}'
```

At 08:00 Bo asks for a job, and is told to put Ada's gown on.

```sh
job=$(call $bo POST $film/next); echo "$job"
```
```json
{"id":"0664a4ee572a80d34107accbd82e8d6a","actor":"Ada","action":"put_on","step":"gown","look":"ball",
 "department":"wardrobe","due":"2027-03-01T08:10:00.000Z","is_needed":true}
```

Bo finishes it at 08:10. The board then says that scene 1 could start in 30 minutes, once her hair is done.

```sh
call $bo POST $film/jobs/$(echo "$job" | field id)/finish
call $ann GET $film/board
```
```json
{"now":"2027-03-01T08:10:00.000Z","filming":null,"scenes":[
 {"name":"1","is_today":true,"is_ready":false,"planned_start":null,
  "could_start":"2027-03-01T08:40:00.000Z","waiting_for":["Ada"]},
 {"name":"2","is_today":true,"is_ready":false,"planned_start":null,
  "could_start":"2027-03-01T09:40:00.000Z","waiting_for":["Ada"]}],
 "meanwhile":null,"chairs":[],"unstaffed":[],"to_call":[]}
```

Ann changes the shooting order, to put the street first. So Bo's next job is to take the gown off again.

```sh
call $ann PUT $film/order '{"scenes":["2","1"]}'
call $bo POST $film/next
```
```json
{"id":"0664a4ee580540f57fc17688931ff71e","actor":"Ada","action":"take_off","step":"gown","look":"ball",
 "department":"wardrobe","due":"2027-03-01T08:15:00.000Z","is_needed":true}
```

## The API

`POST /join` and `POST /login` take a `name` and a `password`, and return a bearer `token`, which
`POST /logout` ends. `GET /productions` lists yours (pass its `next` as `?from=` for more), and
`POST /productions` takes a `title` and makes you its AD. The rest are under
`/productions/:id`:

| Route | Who | Body, or what it does |
|-|-|-|
| `GET /crew`, `/plan`, `/board` | Crew | Shows the crew, the looks, actors and scenes, or the board |
| `GET /call-sheet` | Crew | Drafts a sheet for `?first_shot=`, from `first_scene` to `last_scene`, or else all |
| `PUT /crew/:name` | AD | `role` (`assistant_director`, `director` or `artist`), and an artist's `departments` |
| `PUT /looks/:name` | AD | `steps`, described below |
| `PUT /actors/:name` | AD | An optional `call_time`, in RFC 3339, before which they aren't here. They stop being off |
| `POST /actors/:name/already-on` | AD | `step`: records that a step of the look for their first scheduled scene is on, with no job |
| `POST /actors/:name/not-on` | AD | `step`: corrects the record, so that they no longer wear that step, with no job |
| `PUT /scenes/:name` | AD | `minutes` to shoot, and a `cast` of actor to look. A new scene goes last |
| `DELETE` any of those four, or the production | AD | Removes it |
| `PUT /order` | AD | `scenes`: every scheduled scene's name, in the new order. An optional `last_scene` ends today there |
| `POST /new-day` | AD | Records that everyone went home and wears nothing. `first_shot`, with an optional `last_scene`, puts that sheet in force and returns it |
| `POST /next` | Artist | Starts and returns a job, or the one that they already have. 204 if there's none |
| `POST /jobs/:id/progress` | Its artist, AD | `minutes_left`. The reply's `is_needed` is false if the plan has moved on |
| `POST /jobs/:id/finish` | Its artist, AD | The step is done |
| `POST /jobs/:id/hand-back` | Its artist, AD | `started`: if true, that part is spoiled and has to come off |
| `POST /scenes/:name/start` | Director, AD | Films a ready scene, in or out of order |
| `POST /scenes/:name/wrap` | Director, AD | It's shot, and leaves the schedule |
| `POST /scenes/:name/postpone` | Director, AD | Filming stops, and it keeps its place |

A **step** has a `name`, a `department` (`hair`, `makeup` or `wardrobe`), `minutes` and
`removal_minutes`. Its `after` names steps above it that must go on first, and so come off last. With
`"shared": true` it stays on between looks that have a shared step with the same name and department,
if the next look's `after` asks for no other orders, and nothing that it's bound to follow has to come
off. Correcting a look's `after` redoes nothing for that look if the edit drops an order, or adds one that
was kept anyway. For a shared step that went on for another look, an added order only counts if the actor
has the edited look in a scheduled scene. NOTES.md has the exact rules.

A step that's recorded as **already on** counts just as one that an artist finished, even before the
actor's call time. Recording it again changes nothing. It's refused with 409 and the first of these that
applies, even if it's on:
- `unknown_step` if the actor has no scheduled scene, or that look has no such step.
- `not_today` if the actor is off, or that scene isn't today's.
- `in_a_chair` if they have a job under way.
- `filming` if they're being filmed.
- `still_wearing` if something has to come off first, such as a part of another look, or a spoiled one.
- `out_of_order` if a step that it must follow isn't on. Record that one first.

**Not on** corrects a step that the actor is counted as wearing, whether it was recorded, finished or
spoiled. It's no removal, so it takes no minutes, and works whichever scene needs the step, or if none does.
It's refused with 409 and the first of these that applies:
- `unknown_step` if they wear no step of that name.
- `in_a_chair` if they have a job under way.
- `filming` if they're being filmed.
- `out_of_order` if a step that's bound to follow it is still on. Correct that one first.

The **board** gives each scene's `is_ready`, `could_start` and `waiting_for`, and the job in each of
the `chairs`. `meanwhile` is a ready scene, with the `delay_minutes` that it would cost the first one.
`could_start` is null from the first scene that needs an `unstaffed` department or someone who's off, or
that isn't today's. Each scene also has `is_today` and its sheet's `planned_start`, and `to_call` lists
those who are off and in today's scenes. No `could_start` is earlier than the first shot, and there's no
`meanwhile` until then.

A **call sheet** has `scenes` (`name` and `start`) and `calls` (`actor` and `call_time`). It's the board's
forecast for those scenes alone, with the present artists and everyone starting in nothing. Each actor
gets the latest call, in quarter-hours from `first_shot`, that starts no scene later than if everyone came
12 hours early. Write a `+` in the query's time as `%2B`. A sheet is refused with 409 and:
- `wrong_scenes` if a scene is unknown, there are none, or the last comes before the first.
- `unstaffed` if the work needs a department that has no artist.
- `too_long` if even those early calls leave the first scene late, or another starts over 24 hours after it.
- `too_big` if its size is over 300,000. To get the size, count 1 for each appearance in its scenes and 1
  for each step of that appearance's look, and multiply by the number of its actors. Twelve scenes that
  each have 60 actors in five-step looks come to 259,200, and took under half a second in our trials. The
  slowest sheet that we found took 4 s, and by the time of one try, none could take more than about 18 s.

While a sheet is **in force**, those whom it doesn't call are off, and have `"is_off": true` in the plan.
Artists only get work for today's scenes, which start as the sheet's. After a new order, today runs through
the last of them, or through its `last_scene`, which gets `wrong_scenes` if there's no sheet. A new scene
isn't today's, but any ready scene can be filmed at any time. A new day with no `first_shot` ends the sheet.

An error is `{"error": code, "message": text}`. A write that repeats an `Idempotency-Key` header gets
its first reply, or 404 if its caller is no longer on that crew. That goes for founding a production too,
but deleting one can always be repeated.

A write to `/productions/:id`, or under it, gets 400 if it has any query parameter, and changes nothing. A
draft gets 400 for a parameter that it doesn't know. Every other route ignores such a parameter.

A body has up to 64 KiB. A name has up to 80 bytes, and no slash unless it's a step's. Minutes run
from 0 to 1,440. A member can found 50 productions. Each has room for 100 crew, 200 actors, 300 looks of
20 steps, and 100 scheduled scenes with 2,000 appearances. With all of those actors, looks and scenes,
the board took 1.5 to 4 s in our trials, depending on the machine. It can take twice as long if everyone is
dressed, or it has many ready scenes to compare.

## What's proved

These hold for every plan and every order of events.

- **Chairs.** An actor is in one chair at most, and never while they're off or being filmed. An artist has
  one actor at a time.
- **The queue.** A free artist gets the actor whose first scene is earliest, and then the one with the most
  work left. They only get work for today's scenes, and are never left idle while they could start some.
  A job's `is_needed` follows its rules in NOTES.md.
- **Order.** No step is worn without the steps that it's bound to follow underneath it. Until a look is on,
  some step can always go on or come off.
- **Removals.** An artist is only sent to take off what can't stay on for the actor's first scene. If the
  plan changes after that, the job goes on.
- **Records.** A step goes on or comes off only when its job ends, when it's recorded, or on a new day.
  `already-on` and `not-on` get the first refusal that applies, and otherwise change just that step.
- **Edits to a look.** A worn step takes its look's new minutes and sharing, keeps its orders, and gains just
  the added ones that NOTES.md counts as kept. Dropping an order takes nobody out of a look. These proofs
  leave out some steps that earlier releases saved.
- **Readiness.** A scene is ready just when its cast are here, out of their chairs, and in their whole looks
  and nothing else. Only a ready scene can be started, or is suggested for meanwhile.
- **Days.** A new order loses no scene, and a new day leaves everyone wearing nothing. Within a day, the
  first shot and the planned starts never move, and no `could_start` is before the first shot.
- **Access.** A production's title and plan are only read for its crew, and only they can change it. Only an
  AD changes the crew or the plan, a director only works the camera, and an artist only their own chair.
  Every job belongs to an artist on the crew.

The proofs trust Stet's store and its sign-in. They don't rule out a panic, which would fail that request
and save nothing. What an actor wears means what was reported or recorded.

The proof about removals rests on a check that runs as each job starts. Two more things aren't proved, but
are checked on every call: the limits on productions and crews, and that a sheet's calls start no scene
later than calls 12 hours early would.

## What's only tested

- Each route passes on the right values, lets in the right roles, and gives the right status and JSON.
  That includes saving the plan as it was sent, its size limits, members' names and stray parameters.
- An artist gets the right one of several steps that could start, and a change of look ends in the minutes
  that were promised. An edit leaves other looks' minutes and sharing alone.
- The board's times and delay match a day that's played out, and it suggests the right scene for meanwhile.
  Its `is_today`, `planned_start` and `to_call` are right.
- A sheet has the latest calls, can be kept, is refused for the right reasons, and is the one that a new
  day puts in force, even if the plan changes meanwhile.
- No reply tells an outsider that a production exists, and nobody who has left gets an old reply from it.
  Whether a reply's timing gives anything away isn't tested.
- Work survives crashes, retries and artists who ask at once, and the built server copes with its largest
  plan and sheets.

To check all of this, run `stet prove --thorough` and then `stet test --thorough --scripts`.
