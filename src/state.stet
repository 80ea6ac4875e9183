// The stored data, and the rules that every change to it has to pass.
import json { Json }
import server/private_rows { Private }
import server/saved_state { Tx }
import server/store
import ./edits
import ./looks { Department }
import ./queue { Artist }
import ./shoots { Shoot }

pub type Title = Text where 1 <= it.char_count() <= 200

pub data Production { title: Title, founder: Text }

pub type Role = assistant_director | director | artist
pub Role is Json

// A member's place on a crew. An artist with no departments is off duty.
pub data Seat { name: Text, role: Role, departments: List<Department> = [] }

// The artists who are on duty, in the order in which the forecast has them ask. Specialists go
// first, which leaves all-rounders for what only they can do.
pub fn artists_of(crew: Map<Text, Seat>) -> List<Artist> {
  var artists = crew.map((id, seat) => Artist { id, departments: seat.departments })
  artists.retain(artist => not artist.departments.is_empty())
  artists.sort_by(artist => (artist.departments.size, crew[artist.id].name[..]))
  artists
}

// Each private row is owned by its production's id.
pub type State {
  pub productions: store.Table<Text, Private<Production>, store.InMemory, ProductionIndexes> =
    store.Table(),
  pub shoots: store.Table<Text, Private<Shoot>> = store.Table(),
  // By production and member.
  pub crew: store.Table<(Text, Text), Seat, store.InMemory, CrewIndexes> = store.Table(),
}

pub State is store.Tables

pub const database = saved_state.Database<State>.new()

pub data ProductionIndexes { pub founder: store.Index<Text> }

ProductionIndexes is store.Indexes<Text, Private<Production>> {
  fn add_keys(edit self, _id: Text, stored: Private<Production>) {
    @founder.add(stored.read_for_index(@founder).founder)
  }
}

pub data CrewIndexes { pub member: store.Index<Text> }

CrewIndexes is store.Indexes<(Text, Text), Seat> {
  fn add_keys(edit self, key: (Text, Text), _seat: Seat) { @member.add(key.1) }
}

// A production's crew, by member.
pub fn State.seats(self, production: Str) -> Map<Text, Seat> {
  Map.of_pairs(@crew.all().under(production).to_list().map((((_, id), seat)) => (id, seat)))
}

pub fn State.remove_production(edit self, id: Str) {
  // A new table won't compile until it's listed here.
  State { productions: _, shoots: _, crew: _ } = self
  @productions.remove(id)
  @shoots.remove(id)
  _ = @crew.remove_range(:under(id))
}

// Whoever founds a production is in charge of it before it has a crew.
fn State.is_in_charge(self, production: Str, member: Str) -> Bool {
  not @productions.has(production) or @crew.get((production, member))?.role == :assistant_director
}

const max_productions = 50
const max_crew = 100

pub State is saved_state.Stored {
  keeps_members = true

  fn rules(before: State, after: State, edit tx: Tx) {
    // A new table won't compile until it's listed here.
    State { productions, shoots, crew } = after

    own_rows =
      productions.all_changes(before.productions, (id, _, row) => row is none or row?.owner == id)
    kept_own_rows = tx.keeps_rule("a production's row belongs to it", own_rows)
    proved require kept_own_rows

    by_assistant_director = productions.all_changes(
      before.productions,
      (id, _, _) => before.is_in_charge(id, tx.user_id),
    ) and crew.all_changes(before.crew, ((id, _), _, _) => before.is_in_charge(id, tx.user_id))

    kept_by_assistant_director = tx.keeps_rule(
      "only an assistant director changes a production or its crew",
      by_assistant_director,
    )
    proved require kept_by_assistant_director

    // Each walk of `shoots` decodes the changed rows again, which takes some 7 ms for the largest.
    // So the rules about them share two walks.
    within_role = shoots.all_changes(before.shoots, (id, old_row, new_row) => {
      if before.is_in_charge(id, tx.user_id) { return true }
      seat = before.crew.get((id, tx.user_id)) else return false
      reader = private_rows.read_as(id)
      old_shoot = old_row?.read(reader) else return false
      new_shoot = new_row?.read(reader) else return false
      if not edits.keeps_plan(old_shoot, new_shoot) { return false }

      // A director only works the camera, and an artist only their own chair.
      if seat.role is :director {
        new_shoot.actors == old_shoot.actors
      } else {
        edits.keeps_to_own_chair(old_shoot, new_shoot, tx.user_id)
      }
    })

    kept_within_role =
      tx.keeps_rule("only its crew changes a shoot, each within their role", within_role)
    proved require kept_within_role

    own_shoots = shoots.all_changes(before.shoots, (id, old_row, new_row) => {
      row = new_row else return true
      reader = private_rows.read_as(id)
      new_shoot = row.read(reader) else return false
      old_shoot =
        old_row?.read(reader) else return new_shoot.actors.all((_, actor) => actor.job is none)
      edits.newly_busy(old_shoot, new_shoot).all(artist => crew.get((id, artist))?.role == :artist)
    })

    kept_own_shoots = tx.keeps_rule(
      "a shoot belongs to its production, and its jobs go to that crew's artists",
      own_shoots,
    )
    proved require kept_own_shoots

    artists_stay = crew.all_changes(before.crew, ((id, member), _, seat) => {
      if seat?.role == :artist { return true }
      shoot = shoots.get(id)?.read(private_rows.read_as(id)) else return true
      shoot.actors.all((_, actor) => actor.job?.artist != member)
    })

    kept_artists_stay = tx.keeps_rule("an artist who has a job keeps their seat", artists_stay)
    proved require kept_artists_stay

    tx.guard_rule(
      "a member founds a limited number of productions",
      productions.count_by(it => it.founder, tx.user_id) <= max_productions,
      message: "You have too many productions.",
    )

    tx.guard_rule(
      "a crew has a limited size",
      crew.all_changes(before.crew, ((id, _), _, _) => crew.count_under(id) <= max_crew),
      message: "The crew is full.",
    )
  }
}
