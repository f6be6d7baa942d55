// What the server saves, and the rules that it follows. Rows are held in memory, and each change is
// synced to a log on disk before the reply is sent.
import system
import server/members
import server/private_rows { Private }
import server/rules as server_rules { no_caller }
import server/saved_state
import server/store
import ./desk { Desk, Handover, Revision }
import ./loose_end { LooseEnd }
import ./roles { Role }
import ./rules

// A form shows the message that follows each `where`.
pub type UserName = Text
  where not it.is_blank() and it.char_count() <= 100, "Enter a name of up to 100 characters."

// An earlier release recorded no names. What it saved goes by `at_upgrade`, which is none for
// someone who joined later.
pub data Name { present: UserName, at_upgrade: UserName? = none }

pub Name is store.Row {
  version = 2
  fn upgrade(take old: UserName) -> Name { Name { present: old, at_upgrade: old } }
}

// `held_by` finds the open loose ends by their shift's number, without a walk through the closed.
pub data LooseEndIndexes { held_by: store.Index<Int> }

pub LooseEndIndexes is store.Indexes<Int, Private<LooseEnd>> {
  fn add_keys(edit self, _number: Int, stored: Private<LooseEnd>) {
    saved = stored.read_for_index(@held_by)
    if saved.is_open() { @held_by.add(saved.latest.shift.number) }
  }
}

pub type State {
  // By user id. Colleagues are shown these, and not email addresses.
  pub names: store.Table<Text, Name> = store.Table(),

  // By number. They name guests and their rooms, so they're private to the desk's team.
  pub loose_ends: store.Table<Int, Private<LooseEnd>, store.InMemory, LooseEndIndexes> =
    store.Table(),
  pub last_number: Int = 0,

  pub desk: Desk? = none,

  // By the outgoing shift's number.
  pub readonly handovers: store.Table<Int, Handover> = store.Table(),

  // There's a new one whenever the desk or a loose end changes.
  pub revision: Revision = Revision {},
}

pub State is store.Tables

pub fn State.set_name(edit self, user_id: Str, present: UserName) {
  at_upgrade = @names.get(user_id)?.at_upgrade
  @names.put(user_id, Name { present, at_upgrade })
}

pub fn State.put_loose_end(edit self, number: Int, take saved: LooseEnd) {
  @loose_ends.put(number, Private(team, saved))
}

// Returns the number that it was given.
pub fn State.add_loose_end(edit self, take written: LooseEnd) -> Int {
  @last_number += 1
  @loose_ends.insert(@last_number, Private(team, written))
  @last_number
}

// The desk can't change hands without an entry, and main.stet says who may call this. So keep it
// the only function that writes the log.
pub fn State.log_handover(edit self, take entry: Handover) {
  @handovers.insert(entry.from.shift.number, entry)
}

// How many loose ends are on the desk.
pub fn State.list_size(self) -> Int {
  shift = @desk?.shift else return 0
  @loose_ends.count_by(it => it.held_by, shift.number)
}

pub spec fn State.is_on_duty(self, user_id: Str, shift_number: Int) -> Bool {
  @desk is some(desk) and desk.shift.worker_id == user_id and desk.shift.number == shift_number
}

pub spec fn State.differs_only_in_loose_ends(self, other: State) -> Bool {
  identical(self, State { ..other, loose_ends: @loose_ends })
}

pub spec fn State.differs_only_in_names(self, other: State) -> Bool {
  identical(self, State { ..other, names: @names })
}

fn next_revision(db: State, edit tx: saved_state.Tx) -> Revision {
  Revision { count: db.revision.count + 1, id: tx.new_id() }
}

// An earlier release's revisions were only counts, so two of its backups can have the same one.
pub fn renew_old_revision() {
  saved = database.state()
  if saved.desk is none or saved.revision.id is not none { return }
  database.change(no_caller(), (db, tx) => {
    tx.allow_when_full()
    db.revision = next_revision(db, edit tx)
  })
}

// The owner of every private row.
const team = "front desk"

pub const database = saved_state.Database<State>.new()

// Users sign in with an email address that they've shown is theirs. Their session is in a cookie.
pub const store_options: saved_state.Options = saved_state.Options {
  members: members.Options {
    token_transport: :cookie,
    names: :confirmed_emails,
    // So that an admin who leaves can be removed by another. Any admin can then demote or disable
    // the rest.
    top_role: Role.admin.rank(),
  },
  // A handover rewrites every open loose end, so past any limit the desk could never change hands.
  max_change_bytes: system.no_limit,
}

pub State is saved_state.Stored {
  keeps_members = true
  keeps_jobs = true
  staff_role = Role.supervisor.rank()  // The lowest rank for an export that takes `Staff`.

  // No mutation has to remember to count its change. A test that every row fails is only passed if
  // no row has changed.
  fn add_to_change(before: State, edit after: State, edit tx: saved_state.Tx) {
    are_same = after.loose_ends.all_changes(before.loose_ends, (_, _, _) => false)
    if after.desk != before.desk or not are_same { after.revision = next_revision(before, edit tx) }
  }

  // This runs after every change, and nothing is saved if a rule is broken. Each `proved require`
  // has `stet prove` show that no mutation can break that rule. rules.stet defines the rules and
  // state.tests breaks them, both in this order.
  fn rules(before: State, after: State, edit tx: saved_state.Tx) {
    // A new field won't compile until it's listed here, as a reminder to give it a rule.
    State { names: _, loose_ends: _, last_number: _, desk: _, handovers: _, revision: _ } = after

    // ## Names

    own_names = tx.keeps_rule(
      "only a supervisor can set someone else's name",
      rules.names_are_own(before, after, tx),
    )
    proved require own_names

    by_right = tx.keeps_rule(
      "a name is only changed by that person, or by someone who may disable them",
      rules.renamings_are_allowed(before, after, tx),
    )
    proved require by_right

    // This isn't proved, since a proof doesn't know that a withdrawal removes the member.
    tx.guard_rule("a name is only removed with its account", rules.names_last(before, after, tx))

    name_alone = tx.keeps_rule(
      "a change of name isn't a change to the desk or the list",
      rules.renamings_stand_alone(before, after),
    )
    proved require name_alone

    upgraded_names = tx.keeps_rule(
      "the name that someone had at the upgrade is never changed",
      rules.upgraded_names_are_fixed(before, after),
    )
    proved require upgraded_names

    // ## The desk

    by_acceptance = tx.keeps_rule(
      "the desk only changes hands when someone else accepts an offer",
      rules.desk_moves_by_acceptance(before, after, tx),
    )
    proved require by_acceptance

    // This isn't proved, since a proof doesn't know that a user's id is never "".
    tx.guard_rule(
      "only someone who is signed in takes the desk",
      rules.desk_goes_to_a_person(before, after, tx),
    )

    afresh = tx.keeps_rule(
      "a shift starts when it's taken, with no offer and no message",
      rules.shifts_start_afresh(before, after, tx),
    )
    proved require afresh

    own_offers = tx.keeps_rule(
      "only the worker on the desk or a supervisor offers the list",
      rules.offers_are_own(before, after, tx),
    )
    proved require own_offers

    needed = tx.keeps_rule(
      "nobody steps in for a worker who has marked the list and offered it",
      rules.step_ins_are_needed(before, after),
    )
    proved require needed

    own_messages = tx.keeps_rule(
      "only the worker on the desk writes its message",
      rules.messages_are_own(before, after, tx),
    )
    proved require own_messages

    counted = tx.keeps_rule(
      "a list that has changed has a new revision",
      rules.changes_are_counted(before, after),
    )
    proved require counted

    // ## The log

    fixed_log = tx.keeps_rule("the log is never rewritten", rules.log_is_fixed(before, after))
    proved require fixed_log

    true_log = tx.keeps_rule(
      "the log has each handover as it happened, and nothing else",
      rules.log_is_true(before, after),
    )
    proved require true_log

    // ## Writing and marking

    own_words = tx.keeps_rule(
      "only the worker on the desk writes and marks loose ends",
      rules.words_are_own(before, after, tx),
    )
    proved require own_words

    new_numbers = tx.keeps_rule(
      "a loose end's number is never used again",
      rules.numbers_are_new(before, after),
    )
    proved require new_numbers

    explained = tx.keeps_rule(
      "whoever worked on a loose end says what they did",
      rules.work_is_explained(before, after),
    )
    proved require explained

    explained_finish = tx.keeps_rule(
      "what's raised, is due or has instructions isn't marked finished without a note",
      rules.finishing_is_explained(before, after, tx),
    )
    proved require explained_finish

    // ## Handing loose ends on

    fixed_past = tx.keeps_rule(
      "what has been handed on is never rewritten",
      rules.past_is_fixed(before, after),
    )
    proved require fixed_past

    marked = tx.keeps_rule(
      "nothing is handed on unmarked, unless a supervisor has stepped in",
      rules.passes_are_marked(before, after),
    )
    proved require marked

    true_circles = tx.keeps_rule(
      "a loose end comes full circle just when it's back untouched, and wasn't just sent around",
      rules.circles_are_true(before, after),
    )
    proved require true_circles

    as_it_stood = tx.keeps_rule(
      "the list is accepted as it stood",
      rules.list_is_accepted_as_it_stood(before, after),
    )
    proved require as_it_stood

    // ## Statuses and decisions

    earned = tx.keeps_rule(
      "a loose end isn't raised, lowered or closed without cause",
      rules.statuses_are_earned(before, after, tx),
    )
    proved require earned

    own_rulings = tx.keeps_rule(
      "only a supervisor decides, and only on what's raised, drifting or late",
      rules.rulings_are_own(before, after, tx),
    )
    proved require own_rulings

    carried_out = tx.keeps_rule(
      "a decision is carried out as it's made",
      rules.rulings_are_carried_out(before, after, tx),
    )
    proved require carried_out

    no_further = tx.keeps_rule(
      "what's marked finished is neither handed on nor sent around",
      rules.finished_goes_no_further(before, after),
    )
    proved require no_further

    // ## Times

    sensible_times = tx.keeps_rule(
      "a new time is a minute in the next 366 days, and Not before is earlier than Due by",
      rules.times_are_sensible(before, after, tx),
    )
    proved require sensible_times

    recorded = tx.keeps_rule(
      "each change to the times of what has been handed on has a true and lasting record",
      rules.time_changes_are_recorded(before, after, tx),
    )
    proved require recorded

    allowed = tx.keeps_rule(
      "times are only changed by those who may, and at most ten times in a shift",
      rules.time_changes_are_allowed(before, after, tx),
    )
    proved require allowed

    alone = tx.keeps_rule(
      "a change of times isn't a mark, a decision or a handover",
      rules.time_changes_stand_alone(before, after),
    )
    proved require alone

    // ## The whole list

    // These two count rows. Keep them last, or the rules that follow them may not be proved.
    tx.guard_rule("the list doesn't grow past its limit", rules.list_is_bounded(before, after))

    tx.guard_rule(
      "a handover leaves nothing with the outgoing shift",
      rules.nothing_is_left_behind(before, after),
    )

    // That guard is all that a change can afford to test. What's proved is about every row.
    if not tx.skips_proof {
      proved require if rules.nothing_is_dropped(before) { rules.nothing_is_dropped(after) }
      proved require if before.is_valid() { rules.journeys_are_unbroken(after) }
      proved require if before.is_valid() { rules.log_misses_nothing(before, after) }
    }
  }
}

// This is true of a new store, and `rules` has every change keep it so.
pub spec fn State.is_valid(self) -> Bool {
  rules.nothing_is_dropped(self) and rules.journeys_are_unbroken(self)
}

pub proof fn new_state_is_valid() { claim State {}.is_valid() }
