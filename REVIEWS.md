# Reviews

Each review describes the commit that it names. Both bugs below have since been fixed, and so have four of the
gaps: a wrong record, a misspelled step, an order that's added to another look, and a new day's query. A step
that went on out of order is still refused, now as a rule.

## 2027-01-09, at bbcd7a0

One bug, and some named gaps for the owner to decide. All were seen on the built server.

### Bug: an artist is told that a job isn't needed, though the first scene needs it

Bo is an artist in all three departments. Ada is alone in scene 1, in `ghoul`, which has `gloves`
(wardrobe, 5 minutes, 5 to remove) and `mask` (makeup, 180, and 30 to remove), with no order.

1. Bo finishes the gloves, starts the mask, and reports `minutes_left` 10. `is_needed` is true.
2. The AD saves `ghoul` with the same mask, and no gloves.
3. Bo reports `minutes_left` 10 again.

**The right answer** is `is_needed` true. The mask is now all that Ada's look has, and the edit didn't touch
it. README.md said that `is_needed` "says whether the plan still calls for" the job, and NOTES.md has a step
that's going on count for its look. If Bo finishes, the mask stays on, and the scene is ready once the gloves
are off.

**The program** gives `is_needed` false, in the reply and on the board, while the same board counts on that
mask to start the scene in 15 minutes. NOTES.md says that the flag is there so that the artist can hand the job
back. When Bo does (`started` true), the mask is taken off and put on again, and the 15 minutes become 215.

A new order does it too. Scene 1 has Ada in `gown` and a shared `mask`, and scene 2 has her in `rags` and the
same shared `mask`. The gown and the rags take 5 minutes each way. With the gown on and 10 minutes of the mask
left, put scene 2 first. `is_needed` is false, and handing back moves scene 2 from 20 minutes to 220.

### For the owner to decide

README.md or NOTES.md names each of these, so none is counted as a bug.

- **A wrong record can't be taken back.** Record Ben's `mask` by mistake. His scene is ready, it's suggested
  for meanwhile, and no artist is sent to him. Should an AD be able to undo a record?
- **A step that went on out of order can't be recorded.** Ada's `face` with no `gown` gets `out_of_order`,
  which the ticket doesn't list. This is the open question in NOTES.md.
- **Correcting a step's spelling redoes it.** Rename a finished 180-minute `msak` to `mask`, and a ready scene
  is 185 minutes away. Recording `mask` gets `still_wearing`. Should that record be allowed?
- **Adding an order that was kept redoes a shared step, if it went on for another look.** Ada's shared `base`
  and then `mask` went on for scene 1's look, and she's ready for scene 2. Put `mask` after `base` in scene
  2's look, and it's 185 minutes away. Only NOTES.md has this exception: README.md says that it redoes nothing.
- **A removal goes on after the order changes back.** Put scene 3 first, let Bo start taking off Ada's `face`,
  and put scene 1 first again. Bo can finish, though scene 1 needs the face, and only learns that by asking.
  SPEC.md says that such a look is never removed.
- **A stray new day loses the morning's work.** With the chairs empty, a `POST /new-day` with no body, or one
  that's sent again with no `Idempotency-Key`, clears every outfit at once. With no sheet, yesterday's calls
  and those who were off then count as here, and artists are sent to them.
- **An overdue job is forecast to end now,** and isn't flagged, so a forgotten one makes the board look early.
- **Anyone can join, and hire a member who can't leave.** Three strangers put one member in 150 productions.

### What was tried, and held

- A separate model of the queue, the records, the board, `meanwhile` and the sheets agreed with the server on
  6,500 drawn productions: 5,000 sheets and 170,000 boards, with ties, zero minutes, shared and spoiled steps,
  and new orders. Each sheet's `could_start` equalled its `planned_start`. It didn't edit looks, and only
  compared boards with the chairs empty.
- A stranger, a director and an artist on 22 kinds of request. Repeats at once, after a kill, and after a
  dismissal. Eight artists racing an AD's records: no step was done twice, and all outlasted a kill.
- Data that 793817e and 05cf29b saved, with a job under way, opened by this build.
- Odd names, misspelled and repeated fields, years 0 and 9999, and leap seconds. Nothing panicked. A name of
  over 80 bytes in a path gets 404, and a misspelled `last_scene` in a draft's query is ignored.
- The largest plan, with 99 artists. The board took 2.3 to 2.5 s, where README.md says about 1.5 s, and twelve
  boards at once didn't hold up another production. The slowest sheet took 6 s, where README.md's took 4 s.

## 2027-01-09, at bfdb88b

A second look at the same code, where the review above didn't look. It found one more bug, on the built server.
The one above is still open.

### Bug: a member whose name is an email address can't be hired, or dismissed

1. `POST /join` with the name `bo@example.com` gets 200 and a token, and logging in works.
2. Ann founds a production, and sends `PUT /crew/bo@example.com` with
   `{"role":"artist","departments":["hair"]}`.

**The right answer** is 200, with Bo on the crew. README.md and NOTES.md both say that an AD can hire any
member by name, and an address is an ordinary name to sign up with. If such names aren't wanted, `/join` should
refuse them.

**The program** gives 404 `not_found`, as it does for a name that nobody has, whether the `@` is sent plain or
as `%40`. So Bo can never work as an artist or a director under that name, and nothing says why. `bo@set` is
the same, but `@bo` and `bo.smith` work.

Such a member can't be removed either. Let `bo@example.com` found a production, and make Ann an AD of it.
`GET /crew` lists them both. Ann's `DELETE /crew/bo@example.com` should get 204, and her `PUT` that makes Bo a
director should get 200. Both get 404. Bo goes on editing the plan, and can dismiss Ann.

### For the owner to decide

NOTES.md can be read to allow each of these, so none is counted as a bug.

- **Spelling out an order that was already implied redoes a shared step.** Two looks share `cap`, then `mask`
  after it, then `paint` (90 minutes, 20 to remove). The first has `paint` after `mask`, and the second has it
  after both `cap` and `mask`. Both allow just the same order, yet between their scenes the paint comes off and
  goes on again, for 110 minutes. Should an implied order count as one that the step went on under?
- **An order that's added by mistake can't be taken back.** Ada wears `gloves` and then `mask` (180 minutes,
  30 to remove), with no order. Put `mask` after `gloves`, and undo that. Now drop `gloves` from the look, and
  the mask is redone too, so her scene is 215 minutes away. Neither the plan nor the board shows why.
- **Correcting a shared step in the look that's being worn can do nothing.** Ada's shared `mask` went on for
  look `a`, and stays on for `b`. Wrap `a`'s scene, delete `a`, and correct `b`'s `removal_minutes` from 5 to
  60. The board still allows 5, so her next scene is forecast 55 minutes early.
- **A new day ignores its query.** A draft takes `?first_shot=`, but `POST /new-day?first_shot=…` gets 204, and
  starts a day with no sheet.

### What was tried, and held

- A separate model of NOTES.md's rules agreed with the server on 2,800 drawn productions, with 70,000 edits to
  looks and 340,000 boards, 200,000 of which had a job under way. The edits changed orders, sharing, minutes,
  departments and steps, among hand-backs, records, filming, new orders, changes of crew and new days. It
  compared each job, readiness, `could_start` and `meanwhile`, but not `is_needed` or a sheet's calls.
- A three-second new day with a kill, its AD demoted or its production deleted meanwhile. With the plan
  changing throughout, it got 503 after 30 s. None put a sheet in force, and retries under the same key worked.
- A call time and a first shot passing on the real clock, with fractions of a second.
- About 30 odd names for members, and 20 for actors, looks, steps and scenes in paths, bodies and queries.
- 200 actors each dressed in 20 shared steps, with 300 looks, and then their look's orders dropped, added and
  reversed. Each edit took about 0.1 s, and the board took up to 1 s.
- Data reached through a link, replaced or deleted while in use, damaged, and opened by a second server. The
  server either kept every write, or refused to write or to start. The exception is a file that's cut short
  after a kill: the store takes that for a torn write, logs it, and starts without the later writes.
