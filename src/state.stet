// The stored data, and the rules that every change to it has to follow.
import server/saved_state { Tx }
import server/store
import ./units { Share, whole }

pub const admin_role = 1

pub data Group { share: Share }

pub type State { pub groups: store.Table<Text, Group> = store.Table() }
pub State is store.Tables

pub const database = saved_state.Database<State>.new()

pub State is saved_state.Stored {
  fn rules(before: State, after: State, edit tx: Tx) {
    // A new table won't compile until it's listed here.
    State { groups } = after
    is_admin = tx.role >= admin_role

    tx.guard_rule(
      "only an admin changes a group",
      groups.all_changes(before.groups, (_, _, _) => is_admin),
    )

    shares_fit = groups.total_change(before.groups, group => group.share.units) <= 0
      or groups.all().values().sum(group => group.share.units) <= whole

    tx.guard_rule(
      "the shares add up to at most 100%",
      shares_fit,
      message: "The shares would add up to more than 100%.",
    )

    tx.guard_rule(
      "there are at most 1,000 groups",
      groups.size() <= 1000,
      message: "There are too many groups.",
    )
  }
}
