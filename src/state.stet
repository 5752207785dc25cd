// The stored data, and the rules that every change to it has to follow.
import server/saved_state { Tx }
import server/store
import ./lab { Lab }

pub const officer_role = 1

pub type State { pub lab: Lab = Lab {} }
pub State is store.Tables

pub const database = saved_state.Database<State>.new()

pub State is saved_state.Stored {
  keeps_members = true

  fn rules(before: State, after: State, edit tx: Tx) {
    // A new table won't compile until it's listed here.
    State { lab } = after
    Lab { rooms, lasers, goggles, people } = lab

    records_are_unchanged = rooms.all_changes(before.lab.rooms, (_, _, _) => false)
      and lasers.all_changes(before.lab.lasers, (_, _, _) => false)
      and goggles.all_changes(before.lab.goggles, (_, _, _) => false)
      and people.all_changes(before.lab.people, (_, _, _) => false)
    tx.guard_rule(
      "only the safety officer changes the records",
      tx.role >= officer_role or records_are_unchanged,
    )

    records_remain = rooms.all_changes(before.lab.rooms, (_, _, room) => room is not none)
      and lasers.all_changes(before.lab.lasers, (_, _, laser) => laser is not none)
      and goggles.all_changes(before.lab.goggles, (_, _, pair) => pair is not none)
      and people.all_changes(before.lab.people, (_, _, person) => person is not none)
    tx.guard_rule("a record is never removed", records_remain)
  }
}
