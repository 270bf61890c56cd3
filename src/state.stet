// What the server saves, and the rules that it follows. Rows are held in memory, and each change is
// synced to a log on disk before the reply is sent.
import server/members
import server/private_rows { Private }
import server/saved_state
import server/store
import ../share/item { Code, ItemName, WeeklySales, is_visible, name_key }
import ./learning { Outcome }
import ./roles { Role }

// A form shows the message that follows each `where`.
pub type UserName = Text
  where not it.is_blank() and it.char_count() <= 100, "Enter a name of up to 100 characters."

pub data Item { name: ItemName, code: Code, weekly_sales: WeeklySales }
pub data ItemIndexes { code: store.Index<Text>, name: store.Index<Text> }

// A code has to ring up one thing. An old store may have two items with one name, and still has to
// start, so `State.rules` keeps new names apart.
pub ItemIndexes is store.Indexes<Text, Item> {
  fn add_keys(edit self, _id: Text, item: Item) {
    @code.add_unique(item.code)
    @name.add(name_key(item.name))
  }
}

pub type SeasonName = Text
  where not it.is_blank() and it.char_count() <= 40, "Name the season, in up to 40 characters."

// Whether an item is known goes by `typed` and the item's current code. `name`, `code` and
// `outcome` are as the cashier was told them, so that an answer still makes sense after its item
// changes.
pub data Answer {
  item_id: Text,
  name: Text,
  code: Code,
  typed: Code?,
  outcome: Outcome,
  at: Moment,
}

// A cashier's id, and the number of one of their prompts.
pub type PromptKey = (Text, Size)

pub data AnswerIndexes { item: store.Index<(Text, Text)> }  // by cashier and item

pub AnswerIndexes is store.Indexes<PromptKey, Private<Answer>> {
  fn add_keys(edit self, key: PromptKey, stored: Private<Answer>) {
    item_id = stored.read_for_index(@item).item_id
    @item.add((key.0, item_id))
  }
}

pub type State {
  // By user id. Show these to others, and not email addresses.
  pub names: store.Table<Text, UserName> = store.Table(),
  pub items: store.Table<Text, Item, store.InMemory, ItemIndexes> = store.Table(),  // by id
  pub season: SeasonName? = none,
  pub counted: Moment? = none,  // when a sales count last changed
  pub answers: store.Table<PromptKey, Private<Answer>, store.InMemory, AnswerIndexes> =
    store.Table(),
}

pub State is store.Tables

pub const database = saved_state.Database<State>.new()

// Users sign in with an email address that they've shown is theirs. Their session is in a cookie.
pub const store_options: saved_state.Options = saved_state.Options {
  members: members.Options {
    token_transport: :cookie,
    names: :confirmed_emails,
    // So that an admin who leaves can be removed by another. Any admin can then demote or disable
    // the rest.
    top_role: Role.admin.rank(),
  },
}

pub State is saved_state.Stored {
  keeps_members = true
  keeps_jobs = true
  staff_role = Role.supervisor.rank()  // The lowest rank for an export that takes `Staff`.

  // A count can change on several screens, so its time is noted here for all of them.
  fn add_to_change(before: State, edit after: State, edit tx: saved_state.Tx) {
    same_counts =
      after.items.all_changes(before.items, (_, was, now) => was?.weekly_sales == now?.weekly_sales)
    if not same_counts { after.counted = tx.now }
  }

  // This runs after every change, whichever mutation, job or sign-up made it. If a rule is broken,
  // nothing is saved. `stet prove` shows that no mutation breaks one that has a `proved require`.
  fn rules(before: State, after: State, edit tx: saved_state.Tx) {
    State { names, items, season, counted: _, answers } = after
    is_supervisor = tx.role >= Role.supervisor.rank()

    only_own_name = names.all_changes(before.names, (member_id, _, _) => member_id == tx.user_id)
    tx.guard_rule("only a supervisor can set someone else's name", only_own_name or is_supervisor)

    same_items = items.all_changes(before.items, (_, _, _) => false) and season == before.season
    kept_items =
      tx.keeps_rule("only a supervisor can change the produce list", same_items or is_supervisor)
    proved require kept_items

    // A prompt has to be readable, and have one right answer.
    has_own_name = items.all_new_values(
      before.items,
      item => item.name,
      name => is_visible(name) and items.count_by(it => it.name, name_key(name)) == 1,
    )
    tx.guard_rule("an item's new name can be seen, and is no other item's", has_own_name)

    answers_stand = answers.all_old_rows(before.answers, _ => false)
    kept_answers = tx.keeps_rule("an answer is never changed or removed", answers_stand)
    proved require kept_answers

    is_own_next = answers.all_changes(before.answers, (key, _, stored) => {
      stored?.owner == tx.user_id
        and key.0 == tx.user_id
        and key.1 == before.answers.count_under(tx.user_id) + 1
    })

    kept_own_next = tx.keeps_rule("a cashier can only answer their own next prompt", is_own_next)
    proved require kept_own_next
  }
}
