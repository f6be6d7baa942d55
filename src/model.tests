// Generated weeks at the desk, played through the server and compared with a plain model.
import calls { Edit, Seen }
import extra/data_table { Query }
import server/scenarios { TestClient, wait }
import ./account
import ./archive
import ./board { Board }
import ./cards { Card, ShownTimeChange }
import ./cast { id_of, invited }
import ./desk_model { Deed, Item, Model, Person, Plan, Retiming, Words, about }
import ./handover
import ./loose_end { Details, Mark, Outcome }
import ./main { play }
import ./marking
import ./people
import ./retiming
import ./scenes { board_of, excused_shifts, name_of, on_desk, titled, wording_on }
import ./shift_log
import ./supervising
import ./times { Times }
import ./upsets { restart }
import ./writing { Wording }

// ## The server beside the model

// `board` is what the server showed after the last deed.
pub data Hotel { team: List<TestClient>, board: Board, model: Model }

// Ann has offered her list. Loose end 1 has come full circle, 2 is Bo's, and 3 is new.
pub fn Hotel.new() -> Hotel {
  team: List<TestClient> = [
    on_desk("Ann"),
    invited("Bo"),
    invited("Cy"),
    invited("Sue", :supervisor),
  ]
  hour = Clock.now().round_down(1h)
  var hotel = Hotel { board: board_of(team[0]), team, model: Model { hour, shift_began: hour } }
  for next in [Person.bo, :ann] {
    hotel.act(hotel.model.holder, :write)
    hotel.mark_and_offer()
    hotel.act(next, :accept)
  }

  hotel.act(:ann, :write)
  hotel.mark_and_offer()
  hotel
}

// Sends a deed to the server alone, from a screen that shows `screen`. Returns false if it's
// refused.
pub fn Hotel.send(self, person: Person, deed: Deed, screen: Board) -> Bool {
  (client, shift) = (@team[Int(person)], screen.shift.number)
  reply = match deed {
    :write => client.post_call(Server.writing.add(shift, Details { title: about(:safe) }))
    :reword(number, words) => {
      was = wording_on(card_on(screen, number))
      typed = Wording { ..titled(about(words)), times: was.times }
      client.post_call(Server.writing.reword(number, Edit.of(was, typed)))
    }
    :reschedule(number, plan) => {
      was = wording_on(card_on(screen, number))
      typed = Wording { ..was, times: @model.planned(was.times, plan) }
      client.post_call(Server.writing.reword(number, Edit.of(was, typed)))
    }
    :retime(number, plan) => {
      was = card_on(screen, number).times
      typed = Edit.of(was, @model.planned(was, plan))
      client.post_call(Server.retiming.change(number, typed, "They rang"))
    }
    :delete(number) =>
      client.post_call(Server.writing.delete(number, Seen.of(wording_on(card_on(screen, number)))))
    :mark(number, chosen, words) => {
      seen = Seen.of(card_on(screen, number).marking)
      client.post_call(Server.marking.mark(seen, chosen, words.typed))
    }
    :offer(words) =>
      client.post_call(Server.handover.offer(shift, Edit.of(screen.message, words.typed)))
    :withdraw => client.post_call(Server.handover.withdraw(shift))
    :step_in => client.post_call(Server.handover.step_in(shift))
    :accept => client.post_call(Server.handover.accept(shift, Seen.of(screen.revision)))
    :decide(number, outcome, words) => {
      seen = Seen.of(card_on(screen, number).marking)
      client.post_call(Server.supervising.decide(seen, outcome, about(words)))
    }
    :rename(whose, like) => {
      was = name_of(@team[Int(whose)])
      if whose == person {
        client.post_call(Server.account.change_name(Edit.of(was, like.called)))
      } else {
        id = id_of(@team[Int(Person.sue)], whose.called)
        client.post_call(Server.people.change_name(id, Edit.of(was, like.called)))
      }
    }
  }

  expect reply.status() < 500  // A panic or a broken rule doesn't count as a refusal.
  reply.status() == 200
}

fn card_on(screen: Board, number: Int) -> Card {
  screen.cards.first_where(card => card.number == number) else panic("it's not on the screen")
}

fn Hotel.act(edit self, person: Person, deed: Deed) { @act_on(person, deed, copy self) }

// Tries a deed on both, from a screen that hasn't been refreshed since `earlier`.
fn Hotel.act_on(edit self, person: Person, deed: Deed, earlier: Hotel) {
  is_allowed = @model.attempt(person, deed, earlier.model)
  expect @send(person, deed, earlier.board) == is_allowed

  // Only an author is warned, so they take turns to look.
  items = @model.items
  viewer = items.get(@model.version % (items.size + 1))?.author else person
  @board = board_of(@team[Int(viewer)])
  expect_same_board(@board, @model, viewer)
}

pub fn expect_same_board(shown: Board, model: Model, viewer: Person) {
  expect shown.shift.worker == model.name_of(model.holder)
  expect shown.shift.number == model.log.size + 1
  expect shown.message == model.message
  match model.stage {
    :working => expect shown.stage is :working
    :offered => expect shown.stage is :offered
    :stepped_in(person) =>
      expect shown.stage is :stepped_in(_, name) and name == model.name_of(person)
  }

  expect shown.last_handover?.message == model.log.last()?.message
  expect shown.last_handover?.from == model.log.last()?.from.name
  expect shown.may_accept == model.allows(viewer, :accept, model)
  expect shown.may_step_in == model.allows(viewer, :step_in, model)
  expect shown.cards.map(card => card.number) == model.items.map(item => item.number)
  for at, item in model.items {
    card = shown.cards[at]
    expect card.details.title == item.title and card.author == model.name_of(item.author)
    expect card.hands == item.hands and card.circles == item.circles and card.status == item.status
    expect card.instructions?.note == item.instructions
    expect card.instructions?.supervisor == item.decisions.last()?.supervisor.name
    expect card.would_come_full_circle == model.would_circle(item, viewer)
    expect card.is_drifting == model.is_drifting(item)
    expect card.times == item.times and card.is_late == model.is_late(item)
    expect card.is_for_later == (item.times.not_before is some(first) and first > model.hour)
    expect card.may_retime == model.may_retime(viewer, item)
    expect card.last_time_change.map(as_shown) == item.retimings.last().map(as_expected)
    expect card.may_decide == Outcome.all.filter(outcome => {
      model.allows(viewer, :decide(item.number, outcome, :safe), model)
    })

    expect card.marking.note == item.turn.note
    turns = named_turns(item, model)
    noted = turns[..item.hands - 1].last_where(((_, _, note)) => note != "")
    expect card.last_word.map(word => (word.worker, word.note))
      == noted.map(((worker, _, note)) => (worker, note))
    expect card.trail.map(stop => (stop.shift.worker, stop.mark))
      == turns[max(0, item.hands - 7)..].map(((worker, mark, _)) => (worker, mark))
  }
}

// Each shift's worker, mark and note.
fn named_turns(item: Item, model: Model) -> List<(Text, Mark?, Text)> {
  turns = item.past + [item.turn]
  List.filled_by(turns.size, at => {
    (model.worker_of(item.first_shift + at).name, turns[at].mark, turns[at].note)
  })
}

fn as_shown(change: ShownTimeChange) -> (Int, Text, Times, Times) {
  (change.shift_number, change.changer, change.from, change.to)
}

fn as_expected(change: Retiming) -> (Int, Text, Times, Times) {
  (change.shift, change.changer.name, change.from, change.to)
}

// The red count, the log, the list of every loose end, and their journeys.
pub fn expect_same_record(reader: TestClient, model: Model) {
  expect reader.send(Server.board.red_count()) == model.items.count(
    item => model.is_late(item) or (item.status is :raised and item.turn.mark != :finished)
  )
  expect reader.send(Server.shift_log.list(Query {})).total == model.log.size
  for at, entry in model.log {
    past = reader.send(Server.shift_log.one(at + 1))
    expect past.summary.worker == entry.from.name
    expect past.summary.accepted_by == entry.to.name
    expect past.summary.stepped_in == entry.stepped_in?.name
    expect past.names_now.worker == model.name_of(entry.from.person)
    expect past.names_now.accepted_by == model.name_of(entry.to.person)
    expect past.names_now.stepped_in == entry.stepped_in.map(it => model.name_of(it.person))
    expect past.message == entry.message
    expect past.lines.map(line => (line.number, line.title, line.mark, line.note)) == entry.lines
    expect past.lines.map(line => (line.times, line.was_late)) == entry.timings
  }

  found = reader.send(Server.archive.search(Query { page_size: 100 })).rows
  newest_first = (model.items + model.closed).sorted_by(item => -item.number)
  expect found.map(row => (row.number, row.author, row.hands, row.status))
    == newest_first.map(item => (item.number, model.name_of(item.author), item.hands, item.status))
  for item in newest_first {
    journey = reader.send(Server.board.loose_end(item.number))
    expect journey.time_changes.map(as_shown) == item.retimings.map(as_expected)
    expect excused_shifts(reader, item.number) == item.excused
    expect journey.entries.map(it => (it.stop.shift.worker, it.stop.mark, it.note))
      == named_turns(item, model)
    expect journey.entries.filter_map(it => it.ruling).map(it => (it.supervisor, it.outcome))
      == item.decisions.map(it => (it.supervisor.name, it.outcome))

    expect journey.entries.map(it => it.worker_now)
      == (item.past + [item.turn]).map(turn => model.name_of(turn.worker))
    expect journey.time_changes.map(it => it.changer_now)
      == item.retimings.map(it => model.name_of(it.changer.person))
    expect journey.entries.filter_map(it => it.ruling?.supervisor_now)
      == item.decisions.map(it => model.name_of(it.supervisor.person))
  }
}

// ## Generated weeks

type Offset = Int where 1 <= it <= 3

// `rightly` has a deed done by whoever's job it is. A handover goes to the person who is that many
// places on. `accept_as_read` accepts the list as it was at the last `read_list`.
type Step =
  | rightly(Deed)
  | anyone(Person, Deed)
  | mark(Int, Mark, Words)
  | decide(Int, Outcome, Words)
  | set_times(Int, Plan)
  | take_name(Person, Person)
  | let_an_hour_pass
  | mark_and_offer
  | hand_over(Offset)
  | step_in(Offset)
  | read_list
  | accept_as_read(Offset)
  | restart

// Each step reads the whole board, so an unbounded list takes many minutes in a thorough run.
type Week = List<Step> where it.size <= 50

fn Hotel.mark_and_offer(edit self) {
  for item in copy @model.items {
    if item.turn.mark is none {
      @act(@model.holder, :mark(item.number, :untouched, :nothing))
    }
  }

  @act(@model.holder, :offer(:safe))
}

fn Hotel.colleague(self, offset: Offset) -> Person {
  Person.all[(Int(@model.holder) + offset) % Person.all.size]
}

// A generated number seldom names a loose end, so this has it pick one that's on the desk.
fn aimed(deed: Deed, model: Model) -> Deed? {
  match deed {
    :reword(drawn, words) => :reword(try pick(drawn, model), words)
    :reschedule(drawn, plan) => :reschedule(try pick(drawn, model), plan)
    :retime(drawn, plan) => :retime(try pick(drawn, model), plan)
    :delete(drawn) => :delete(try pick(drawn, model))
    :mark(drawn, chosen, words) => :mark(try pick(drawn, model), chosen, words)
    :decide(drawn, outcome, words) => :decide(try pick(drawn, model), outcome, words)
    else => deed
  }
}

fn pick(drawn: Int, model: Model) -> Int? {
  if model.items.is_empty() { none } else { model.items[drawn.floor_mod(model.items.size)].number }
}

fn Hotel.try_deed(edit self, person: Person, drawn: Deed) {
  @act(person, aimed(drawn, @model) else :write)
}

fn Hotel.follow(edit self, step: Step, edit as_read: Hotel) {
  match step {
    :rightly(:accept) => @act(@colleague(1), :accept)
    :rightly(deed) if deed is :step_in | :decide(_, _, _) | :rename(_, _) => @try_deed(:sue, deed)
    :rightly(deed) => @try_deed(@model.holder, deed)
    :anyone(person, deed) => @try_deed(person, deed)
    :mark(drawn, chosen, words) => @try_deed(@model.holder, :mark(drawn, chosen, words))
    :decide(drawn, outcome, words) => {
      ready = @model.items.filter(item => @model.awaits_decision(item))
      if ready.is_empty() { return }
      @act(:sue, :decide(ready[drawn.floor_mod(ready.size)].number, outcome, words))
    }
    :set_times(drawn, plan) => {
      // Just one of these is for a loose end at its stage, and the desk may not be allowed to.
      @try_deed(@model.holder, :reschedule(drawn, plan))
      @try_deed(@model.holder, :retime(drawn, plan))
      @try_deed(:sue, :retime(drawn, plan))
    }
    :take_name(person, like) => @act(person, :rename(person, like))
    :let_an_hour_pass => {
      @model.hour += 1h
      wait(@model.hour - Clock.now())
    }
    :mark_and_offer => @mark_and_offer()
    :hand_over(offset) => {
      @mark_and_offer()
      @act(@colleague(offset), :accept)
    }
    :step_in(offset) => {
      @act(:sue, :step_in)
      @act(@colleague(offset), :accept)
    }
    :read_list => as_read = copy self
    :accept_as_read(offset) => @act_on(@colleague(offset), :accept, as_read)
    :restart => restart()
  }
}

test "each answer, the board and the record match the model" (steps: Week) with scenarios {
  set_time_limit(5m)
  play(() => {
    var hotel = Hotel()
    var as_read = copy hotel
    for step in steps {
      before = copy hotel
      hotel.follow(step, edit as_read)

      // Whatever the change was, it has to stop someone who read the list just before, unless it
      // was only the time or a name.
      if hotel.model != before.model { hotel.act_on(hotel.colleague(1), :accept, before) }
    }

    expect_same_record(hotel.team[0], hotel.model)
  })
}
