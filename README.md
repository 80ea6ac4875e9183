# Hair, Makeup and Wardrobe

An HTTP service for a film set. An assistant director enters the looks, the cast and the shooting
order. Each free artist asks for their next actor, and gets the one whose scene comes first and who
has the most work left. When the order changes, so does the work. The director's board says when each
scene could start, and which ready scene to shoot meanwhile.

## Running it

`stet build` writes the server to tmp/main. It listens on `HOST` and `PORT` (127.0.0.1:8080), and
keeps its data in the folder `DATA` (data). With it running:

```sh
join() { curl -s 127.0.0.1:8080/join --json '{"name":"'$1'","password":"a long password"}' | field token; }
call() { curl -s -H "Authorization: Bearer $1" -X $2 127.0.0.1:8080$3 ${4:+--json} ${4:+"$4"}; }
field() { sed 's/.*"'$1'":"\([^"]*\)".*/\1/'; }

ann=$(join ann) bo=$(join bo)
film=/productions/$(call $ann POST /productions '{"title":"Dawn"}' | field id)
call $ann PUT $film/crew/bo '{"role":"artist","departments":["hair","wardrobe"]}'
call $ann PUT $film/actors/Ada '{}'
call $ann PUT $film/looks/ball '{"steps":[
  {"name":"gown","department":"wardrobe","minutes":10,"removal_minutes":5},
  {"name":"updo","department":"hair","minutes":30,"removal_minutes":5,"after":["gown"]}]}'
call $ann PUT $film/scenes/12A '{"minutes":45,"cast":{"Ada":"ball"}}'

job=$(call $bo POST $film/next | field id)   # Put Ada's gown on.
call $bo POST $film/jobs/$job/finish
call $ann GET $film/board                    # Scene 12A could start in 30 minutes.
```

## The API

`POST /join` and `POST /login` take a `name` and a `password`, and return a bearer `token`, which
`POST /logout` ends. `GET /productions` lists yours (pass its `next` as `?from=` for more), and
`POST /productions` takes a `title` and makes you its assistant director (AD). The rest are under
`/productions/:id`:

| Route | Who | Body, or what it does |
|-|-|-|
| `GET /crew`, `/plan`, `/board` | Crew | Shows the crew, the looks, actors and scenes, or the board |
| `PUT /crew/:name` | AD | `role` (`assistant_director`, `director` or `artist`), and an artist's `departments` |
| `PUT /looks/:name` | AD | `steps`, described below |
| `PUT /actors/:name` | AD | An optional `call_time`, in RFC 3339, before which they aren't here |
| `PUT /scenes/:name` | AD | `minutes` to shoot, and a `cast` of actor to look. A new scene goes last |
| `DELETE` any of those four, or the production | AD | Removes it |
| `PUT /order` | AD | `scenes`: every scheduled scene's name, in the new order |
| `POST /new-day` | AD | Records that everyone went home and wears nothing |
| `POST /next` | Artist | Starts and returns a job, or the one that they already have. 204 if there's none |
| `POST /jobs/:id/progress` | Its artist, AD | `minutes_left`. The reply's `is_needed` is false if the plan has moved on |
| `POST /jobs/:id/finish` | Its artist, AD | The step is done |
| `POST /jobs/:id/hand-back` | Its artist, AD | `started`: if true, that part is spoiled and has to come off |
| `POST /scenes/:name/start` | Director, AD | Films a ready scene, in or out of order |
| `POST /scenes/:name/wrap` | Director, AD | It's shot, and leaves the schedule |
| `POST /scenes/:name/postpone` | Director, AD | Filming stops, and it keeps its place |

A **step** has a `name`, a `department` (`hair`, `makeup` or `wardrobe`), `minutes` and
`removal_minutes`. Its `after` names steps above it that must go on first, and so come off last. With
`"shared": true` it stays on between looks that have a shared step with the same name, department and
`after`, unless something under it has to change.

The **board** gives each scene's `is_ready`, `could_start` and `waiting_for`, and the job in each of
the `chairs`. `meanwhile` is a ready scene, with the `delay_minutes` that it would cost the first one.
`could_start` is null from the first scene that needs an `unstaffed` department.

An error is `{"error": code, "message": text}`. A write that repeats an `Idempotency-Key` header gets
its first reply. A name has up to 80 bytes and no slash, and minutes run from 0 to 1,440. A member can
found 50 productions. Each has room for 100 crew, 200 actors, 300 looks of 20 steps, and 100 scheduled
scenes with 2,000 appearances. With all of those actors, looks and scenes, the board takes about 1.5 s.

## What's proved, and what's tested

Proved, for every plan and every order of events:
- An actor has one chair, isn't moved from it to another artist's, and isn't in it while being filmed.
  An artist has one actor.
- No part is ever worn without the parts that it must follow, and a look keeps each `after` that it was
  given.
- A scene counts as ready exactly when its cast are all here, out of their chairs, and wearing their
  whole looks and nothing else. Only such a scene starts, or is suggested for meanwhile.
- An actor who wears only their first scene's look, or part of it, unspoiled, is never sent to have any
  of it taken off. What they wear changes only in a chair, or on a new day. This rests on a check that
  also runs as each job starts.
- If any available actor has a task on offer in a free artist's departments, the artist gets an actor.
  They pass over nobody with such a task whose scene is earlier, or who has more work left for the same
  scene. Adding up that work, offering every task that could start, and picking the step are only tested.
- A production's title and plan are only read for a member of its crew.

Checked on every save: only its crew changes a production, and only an AD changes the crew.

Only tested: that a change of look takes off no more than it must, and always gets there (against a
separate model); the forecast and the delay (against a day that's played out); which scene is
suggested; which role may use each route; the JSON of each reply; artists asking at once; crashes and
retries; and the built server at its largest plan.
