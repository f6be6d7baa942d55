// The desk as NOTES.md describes it, in plain values. It calls none of the server's code.
import ./board { ShownStage }
import ./loose_end { Mark, Outcome, Status }

pub table Person | called: Str {
  ann            | "Ann"
  bo             | "Bo"
  cy             | "Cy"
  sue            | "Sue"
}

// With so few, a step often changes nothing, or changes something back.
pub table Words | typed: Str {
  nothing       | ""
  safe          | "The safe"
  taxi          | "A taxi"
}

// An Int is a loose end's number.
pub type Deed =
  | write
  | reword(Int, Words)
  | delete(Int)
  | mark(Int, Mark, Words)
  | offer(Words)
  | withdraw
  | step_in
  | accept
  | decide(Int, Outcome, Words)

// A title and a supervisor's note can't be blank.
pub fn about(words: Words) -> Text { "About: {words.typed}" }

pub data Turn { worker: Text, mark: Mark? = none, note: Text = "" }

// `is_idle` says that everyone since its author has left it untouched. The server works that out
// from the journey, so the model doesn't.
pub data Item {
  number: Int,
  title: Text,
  author: Person,
  turn: Turn,
  past: List<Turn> = [],
  hands: Int = 1,
  circles: Int = 0,
  is_idle: Bool = true,
  status: Status = :circulating,
  instructions: Text? = none,
  sent_in: Int? = none,  // the last shift in which it was sent around
}

pub data Entry {
  from: Text,
  to: Text,
  stepped_in: Text?,
  message: Text,
  lines: List<(Int, Text, Mark?, Text)>,
}

// `version` counts the deeds that have changed anything.
pub data Model {
  holder: Person = :ann,
  stage: ShownStage = :working,
  message: Text = "",
  written: Int = 0,
  items: List<Item> = [],
  closed: List<Item> = [],
  log: List<Entry> = [],
  version: Int = 0,
}

// Returns false if the deed is refused. `screen` is the desk as that person last saw it.
pub fn Model.attempt(edit self, person: Person, deed: Deed, screen: Model) -> Bool {
  if not @allows(person, deed, screen) { return false }

  before = copy self
  @carry_out(person, deed)
  if self != before { @version += 1 }
  true
}

fn Model.shift(self) -> Int { @log.size + 1 }

fn Model.item(self, number: Int) -> Item? { @items.first_where(item => item.number == number) }

pub fn Model.allows(self, person: Person, deed: Deed, screen: Model) -> Bool {
  if screen.log.size != @log.size { return false }

  (has_desk, is_supervisor) = (person == @holder, person is :sue)
  is_all_marked = @items.all(item => item.turn.mark is not none)
  is_ready = @stage is :stepped_in(_) or (@stage is :offered and is_all_marked)
  match deed {
    :write | :withdraw => has_desk
    :reword(number, _) | :delete(number) => has_desk and @item(number)?.hands == 1
    :mark(_, :worked_on, :nothing) => false
    :mark(number, :finished, :nothing)
      if @item(number) is some(item)
        and (item.status is :raised or item.instructions is not none) => false
    :mark(number, _, _) => has_desk and @item(number)?.turn == screen.item(number)?.turn
    :offer(_) => has_desk and is_all_marked
    :step_in => is_supervisor and not has_desk and not is_ready
    :accept => not has_desk and screen.version == @version and is_ready
    :decide(number, outcome, _) => is_supervisor
      and @item(number) is some(item)
      and (item.status is :raised or @is_drifting(item))
      and screen.item(number)?.turn == item.turn
      and (outcome is :taken_off or item.turn.mark != :finished)
  }
}

fn Model.carry_out(edit self, person: Person, deed: Deed) {
  match deed {
    :write => {
      @written += 1
      turn = Turn { worker: person.called }
      @items.push(Item { number: @written, title: about(:safe), author: person, turn })
    }
    :reword(number, words) => @change(number, item => { item.title = about(words) })
    :delete(number) => @items.retain(item => item.number != number)
    :mark(number, mark, words) => @change(number, item => {
      item.turn = Turn { worker: person.called, mark, note: words.typed }
    })
    :offer(words) => {
      @stage = :offered
      @message = words.typed
    }
    :withdraw => @stage = :working
    :step_in => @stage = :stepped_in(person.called)
    :accept => @pass_to(person)
    :decide(number, :taken_off, _) => @change(number, item => { item.status = :taken_off })
    :decide(number, :sent_around, words) => {
      shift = @shift()
      @change(number, item => {
        item.status = :circulating
        item.instructions = about(words)
        item.sent_in = shift
      })
    }
  }

  @closed.append(@items.filter(item => item.status is :finished | :taken_off))
  @items.retain(item => item.status is :circulating | :raised)
}

fn Model.change(edit self, number: Int, make_edit: fn(edit Item)) {
  for edit item in @items {
    if item.number == number { make_edit(edit item) }
  }
}

pub fn Model.would_circle(self, item: Item, next: Person) -> Bool {
  is_back = next == item.author and @holder != next
  is_back and item.is_idle and item.turn.mark == :untouched and item.sent_in != @shift()
}

pub fn Model.is_drifting(self, item: Item) -> Bool {
  last_four = [item.turn] + item.past.reversed()[..min(3, item.past.size)]
  item.status is not :raised
    and last_four.count(turn => turn.mark is none | some(:untouched)) == 4
    and not (item.sent_in is some(shift) and shift >= @shift() - 3)
}

fn Model.pass_to(edit self, next: Person) {
  // These are judged before the entry is logged, since that ends the shift.
  passed = @items.map(item => @passed(item, next))
  @log.push(Entry {
    from: @holder.called,
    to: next.called,
    stepped_in: if @stage is :stepped_in(supervisor) { supervisor } else { none },
    message: @message,
    lines: @items.map(item => (item.number, item.title, item.turn.mark, item.turn.note)),
  })

  @items = passed
  @holder = next
  @stage = :working
  @message = ""
}

fn Model.passed(self, item: Item, next: Person) -> Item {
  if item.turn.mark == :finished { return Item { ..item, status: :finished } }

  is_circle = @would_circle(item, next)
  Item {
    ..item,
    turn: Turn { worker: next.called },
    past: item.past + [item.turn],
    hands: item.hands + 1,
    circles: if is_circle { item.circles + 1 } else { item.circles },
    is_idle: @holder == item.author or (item.is_idle and item.turn.mark == :untouched),
    status: if is_circle { :raised } else { item.status },
  }
}
