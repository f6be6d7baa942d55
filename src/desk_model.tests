// The desk as NOTES.md describes it, in plain values. It calls none of the server's code.
import ./loose_end { Mark, Outcome, Status }
import ./times { Times }

// `called` is the name that each starts with.
pub table Person | called: Str {
  ann            | "Ann"
  bo             | "Bo"
  cy             | "Cy"
  sue            | "Sue"
}

// With so few, a step often changes nothing, or changes something back.
pub table Words | typed: Str {
  nothing       | ""
  safe          | "The safe"
  taxi          | "A taxi"
}

// What's typed for one time. The present hour has already begun, so it's in the past.
pub type When = kept | cleared | this_hour | next_hour | in_three_hours

pub data Plan { not_before: When = :kept, due_by: When = :kept }

// An Int is a loose end's number. `reschedule` is an author's edit, and `retime` has a reason.
// `rename` gives the first person the name that the second started with, so names are often shared.
pub type Deed =
  | write
  | reword(Int, Words)
  | reschedule(Int, Plan)
  | retime(Int, Plan)
  | delete(Int)
  | mark(Int, Mark, Words)
  | offer(Words)
  | withdraw
  | step_in
  | accept
  | decide(Int, Outcome, Words)
  | rename(Person, Person)

// A title and a supervisor's note can't be blank.
pub fn about(words: Words) -> Text { "About: {words.typed}" }

pub type Stage = working | offered | stepped_in(Person)

pub data Turn { worker: Person, mark: Mark? = none, note: Text = "" }

// Who did something, and what they were called when it was recorded.
pub data Signature { person: Person, name: Text }

pub data Retiming { shift: Int, changer: Signature, from: Times, to: Times }

pub data Decision { shift: Int, supervisor: Signature, outcome: Outcome }

// `is_idle` says that everyone since its author has left it untouched, with no excuse. The server
// works that out from the journey, so the model doesn't.
pub data Item {
  number: Int,
  title: Text,
  author: Person,
  first_shift: Int,
  turn: Turn,
  past: List<Turn> = [],
  hands: Int = 1,
  circles: Int = 0,
  is_idle: Bool = true,
  status: Status = :circulating,
  instructions: Text? = none,
  sent_in: Int? = none,  // the last shift in which it was sent around
  times: Times = Times {},
  retimings: List<Retiming> = [],
  decisions: List<Decision> = [],  // the last of each shift
  excused: List<Int> = [],         // shifts' numbers
}

pub data Entry {
  from: Signature,
  to: Signature,
  stepped_in: Signature?,
  message: Text,
  lines: List<(Int, Text, Mark?, Text)>,
  timings: List<(Times, Bool)>,  // each line's times, and whether it was late
}

// `version` counts the deeds that have changed the list. The clock only tells the hour.
pub data Model {
  hour: Moment,
  shift_began: Moment,
  holder: Person = :ann,
  stage: Stage = :working,
  message: Text = "",
  written: Int = 0,
  items: List<Item> = [],
  closed: List<Item> = [],
  log: List<Entry> = [],
  version: Int = 0,
  names: List<Text> = Person.all.map(person => Text(person.called)),
}

pub fn Model.name_of(self, person: Person) -> Text { @names[Int(person)] }

fn Model.signature(self, person: Person) -> Signature {
  Signature { person, name: @name_of(person) }
}

// Who worked this shift. The present one's name isn't recorded until it ends.
pub fn Model.worker_of(self, shift: Int) -> Signature {
  @log.get(shift - 1)?.from else @signature(@holder)
}

// Returns false if the deed is refused. `screen` is the desk as that person last saw it.
pub fn Model.attempt(edit self, person: Person, deed: Deed, screen: Model) -> Bool {
  if not @allows(person, deed, screen) { return false }

  before = copy self
  @carry_out(person, deed)
  if self != before and deed is not :rename(_, _) { @version += 1 }
  true
}

fn Model.shift(self) -> Int { @log.size + 1 }

fn Model.item(self, number: Int) -> Item? { @items.first_where(item => item.number == number) }

pub fn Model.allows(self, person: Person, deed: Deed, screen: Model) -> Bool {
  if screen.log.size != @log.size and deed is not :retime(_, _) | :rename(_, _) { return false }

  (has_desk, is_supervisor) = (person == @holder, person is :sue)
  is_all_marked = @items.all(item => item.turn.mark is not none)
  is_ready = @stage is :stepped_in(_) or (@stage is :offered and is_all_marked)
  match deed {
    :write | :withdraw => has_desk
    :reword(number, _) | :delete(number) => has_desk and @item(number)?.hands == 1
    :reschedule(number, plan) =>
      has_desk and @item(number) is some(item) and item.hands == 1 and @is_sensible(item, plan)
    :retime(number, plan) => @item(number) is some(item)
      and @may_retime(person, item)
      and screen.item(number)?.times == item.times
      and @planned(item.times, plan) != item.times
      and @is_sensible(item, plan)
    :mark(_, :worked_on, :nothing) => false
    :mark(number, :finished, :nothing)
      if @item(number) is some(item)
        and (item.status is :raised or item.instructions is not none or @is_due(item)) => false
    :mark(number, _, _) => has_desk and @item(number)?.turn == screen.item(number)?.turn
    :offer(_) => has_desk and is_all_marked
    :step_in => is_supervisor and not has_desk and not is_ready
    :accept => not has_desk and screen.version == @version and is_ready
    :decide(number, outcome, _) => is_supervisor
      and @item(number) is some(item)
      and @awaits_decision(item)
      and screen.item(number)?.turn == item.turn
      and (outcome is :taken_off or item.turn.mark != :finished)
    :rename(whose, _) => whose == person or is_supervisor
  }
}

pub fn Model.awaits_decision(self, item: Item) -> Bool {
  item.status is :raised
    or @is_drifting(item)
    or (@is_late(item) and item.hands > 1 and item.sent_in != @shift())
}

pub fn Model.may_retime(self, person: Person, item: Item) -> Bool {
  is_locked = item.status is :raised or @is_due(item)
  item.hands > 1
    and (person is :sue or (person == @holder and not is_locked))
    and item.retimings.count(it => it.shift == @shift()) < 10
}

pub fn Model.planned(self, was: Times, plan: Plan) -> Times {
  Times {
    not_before: @typed(was.not_before, plan.not_before),
    due_by: @typed(was.due_by, plan.due_by),
  }
}

fn Model.typed(self, was: Moment?, when: When) -> Moment? {
  match when {
    :kept => was
    :cleared => none
    :this_hour => @hour
    :next_hour => @hour + 1h
    :in_three_hours => @hour + 3h
  }
}

fn Model.is_sensible(self, item: Item, plan: Plan) -> Bool {
  (was, typed) = (item.times, @planned(item.times, plan))
  if typed.not_before == @hour and was.not_before != @hour { return false }
  if typed.due_by == @hour and was.due_by != @hour { return false }
  (some(start), some(due)) = (typed.not_before, typed.due_by) else return true
  start < due
}

fn Model.is_due(self, item: Item) -> Bool { item.times.due_by is some(due) and @hour >= due }

pub fn Model.is_late(self, item: Item) -> Bool { @is_due(item) and item.turn.mark != :finished }

// Gives it these times in the present shift, which they may excuse.
fn Model.with_times(self, item: Item, times: Times) -> Item {
  var excused = item.excused.filter(shift => shift != @shift())
  if times.not_before is some(start) and start > @shift_began { excused.push(@shift()) }
  Item { ..item, times, excused }
}

fn Model.carry_out(edit self, person: Person, deed: Deed) {
  match deed {
    :write => {
      @written += 1
      turn = Turn { worker: person }
      @items.push(Item {
        number: @written,
        title: about(:safe),
        author: person,
        first_shift: @shift(),
        turn,
      })
    }
    :reword(number, words) => @change(number, item => { item.title = about(words) })
    :reschedule(number, plan) | :retime(number, plan) => {
      was = @item(number) else panic("it was allowed")
      (from, to) = (was.times, @planned(was.times, plan))
      var timed = @with_times(was, to)
      if deed is :retime(_, _) {
        timed.retimings.push(Retiming { shift: @shift(), changer: @signature(person), from, to })
      }

      @change(number, item => { item = copy timed })
    }
    :delete(number) => @items.retain(item => item.number != number)
    :mark(number, mark, words) =>
      @change(number, item => { item.turn = Turn { worker: person, mark, note: words.typed } })
    :offer(words) => {
      @stage = :offered
      @message = words.typed
    }
    :withdraw => @stage = :working
    :step_in => @stage = :stepped_in(person)
    :accept => @pass_to(person)
    :decide(number, :taken_off, _) => @change(number, item => { item.status = :taken_off })
    :decide(number, :sent_around, words) => {
      shift = @shift()
      @change(number, item => {
        item.status = :circulating
        item.instructions = about(words)
        item.sent_in = shift
      })
    }
    :rename(whose, like) => @names[Int(whose)] = like.called
  }

  if deed is :decide(number, outcome, _) {
    decision = Decision { shift: @shift(), supervisor: @signature(person), outcome }
    @change(number, item => {
      item.decisions.retain(it => it.shift != decision.shift)
      item.decisions.push(decision)
    })
  }

  @closed.append(@items.filter(item => item.status is :finished | :taken_off))
  @items.retain(item => item.status is :circulating | :raised)
}

fn Model.change(edit self, number: Int, make_edit: fn(edit Item)) {
  for edit item in @items {
    if item.number == number { make_edit(edit item) }
  }
}

pub fn Model.would_circle(self, item: Item, next: Person) -> Bool {
  is_back = next == item.author and @holder != next
  is_back and item.is_idle and @is_neglecting(item) and item.sent_in != @shift()
}

fn Model.is_neglecting(self, item: Item) -> Bool {
  item.turn.mark == :untouched and not item.excused.has(@shift())
}

pub fn Model.is_drifting(self, item: Item) -> Bool {
  last_four = [item.turn] + item.past.reversed()[..min(3, item.past.size)]
  item.status is not :raised
    and last_four.count(turn => turn.mark is none | some(:untouched)) == 4
    and not (item.sent_in is some(shift) and shift >= @shift() - 3)
    and not item.excused.any(shift => shift >= @shift() - 3)
}

fn Model.pass_to(edit self, next: Person) {
  // These are judged before the entry is logged, since that ends the shift.
  passed = @items.map(item => @passed(item, next))
  @log.push(Entry {
    from: @signature(@holder),
    to: @signature(next),
    stepped_in: if @stage is :stepped_in(supervisor) { @signature(supervisor) } else { none },
    message: @message,
    lines: @items.map(item => (item.number, item.title, item.turn.mark, item.turn.note)),
    timings: @items.map(item => (item.times, @is_late(item))),
  })

  @shift_began = @hour
  @items =
    passed.map(item => if item.status is :finished { item } else { @with_times(item, item.times) })
  @holder = next
  @stage = :working
  @message = ""
}

fn Model.passed(self, item: Item, next: Person) -> Item {
  if item.turn.mark == :finished { return Item { ..item, status: :finished } }

  is_circle = @would_circle(item, next)
  Item {
    ..item,
    turn: Turn { worker: next },
    past: item.past + [item.turn],
    hands: item.hands + 1,
    circles: if is_circle { item.circles + 1 } else { item.circles },
    is_idle: @holder == item.author or (item.is_idle and @is_neglecting(item)),
    status: if is_circle { :raised } else { item.status },
  }
}
