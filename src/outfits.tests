import ./looks { StepPlan }
import ./samples { ball, step, street }

fn Task.text(self) -> Text {
  "{if @direction is :put_on { "+" } else { "-" }}{@step.part.name}"
}

// Does the first task on offer until there are none, and returns what was done.
fn Outfit.change_into(edit self, look: Look) -> Text {
  expected_minutes = @minutes_to(look)
  var done = List<Task>()
  while @next_tasks(look).first() is some(task) {
    @complete(task)
    done.push(task)
  }

  expect @is_look(look) and done.sum(task => task.minutes()) == expected_minutes
  done.map(task => task.text()).join(" ")
}

test "the costume decides which steps can come first" {
  expect Outfit {}.next_tasks(ball()).map(task => task.text()) == ["+base", "+costume"]
  expect Outfit {}.next_tasks(street()).map(task => task.text()) == ["+base"]
}

test "a change takes layers off in reverse, and keeps what the looks share" {
  var outfit = Outfit {}
  expect outfit.change_into(ball()) == "+base +costume +updo"
  expect outfit.change_into(ball()) == ""
  expect outfit.change_into(street()) == "-updo -costume +costume"
  expect outfit.change_into(Look("bare", [])) == "-costume -base"
}

test "a removal starts with the last part that went on" {
  var outfit = Outfit {}
  loose = Look("spy", [step("wig", :hair, 1), step("scar", :makeup, 1), step("coat", :wardrobe, 1)])
  for _ in 0..3 {
    outfit.complete(outfit.next_tasks(loose).last() else panic("a step is left"))
  }

  expect outfit.change_into(Look("bare", [])) == "-wig -scar -coat"
}

test "a shared step is redone if what's under it has to change" {
  plans = [
    step("pullover", :wardrobe, 2),
    StepPlan { ..step("curls", :hair, 9, ["pullover"]), shared: true },
  ]
  var outfit = Outfit {}
  _ = outfit.change_into(Look("red", plans))
  expect outfit.change_into(Look("blue", plans)) == "-curls -pullover +pullover +curls"
}

test "a look that's half taken off is mended, and not started again" {
  var outfit = Outfit {}
  _ = outfit.change_into(ball())
  outfit.complete(outfit.next_tasks(street())[0])
  expect not outfit.is_look(ball()) and outfit.change_into(ball()) == "+updo"
}

test "a spoiled layer comes off and goes on again" {
  var outfit = Outfit {}
  _ = outfit.change_into(ball())
  outfit.spoil(outfit.next_tasks(street())[0])
  expect not outfit.is_look(ball()) and outfit.change_into(ball()) == "-updo +updo"
}

test "a spoiled or leftover layer doesn't cost the parts that are right" {
  var outfit = Outfit {}
  _ = outfit.change_into(ball())
  extra = Task { direction: :put_on, step: Look("nun", [step("veil", :hair, 1)]).steps[0] }
  if each(false, true) { outfit.spoil(extra) } else { outfit.complete(extra) }
  expect outfit.change_into(ball()) == "-veil"
}

// Bit i of `after` says whether a step follows the i-th one.
data DrawnStep { after: u8, shared: Bool }
type Move = finish(u8) | abandon(u8)

fn drawn_look(name: Name, drawn: [DrawnStep]) -> Look {
  Look(name, List.filled_by(min(drawn.size, 5), i => {
    var after = List<Name>()
    for j in 0..i {
      if (drawn[i].after >> j) & 1 == 1 { after.push("{j}") }
    }

    StepPlan { ..step("{i}", :hair, i + 1, after), shared: drawn[i].shared }
  }))
}

test "any look can be reached from any half-made change, in the minutes that were promised" (
  a: List<DrawnStep>,
  b: List<DrawnStep>,
  moves: List<(Bool, Move)>,
) {
  (first, second) = (drawn_look("a", a), drawn_look("b", b))
  var outfit = Outfit {}
  _ = outfit.change_into(first)
  for (is_for_first, move) in moves {
    tasks = outfit.next_tasks(if is_for_first { first } else { second })
    if tasks.is_empty() { continue }
    match move {
      :finish(n) => outfit.complete(tasks[n % tasks.size])
      :abandon(n) => outfit.spoil(tasks[n % tasks.size])
    }
  }

  _ = outfit.change_into(second)
  _ = outfit.change_into(first)
}
