// What a card has to say about the loose end that it shows. These judge `cards.card`, so don't
// merge them with it.
import server/backend { User }
import ./account { name_of }
import ./cards { Card, ShownRuling, ShownStop }
import ./circle
import ./desk { Shift }
import ./loose_end { LooseEnd, Stop }
import ./rules
import ./state { State }

pub spec fn is_true(card: Card, db: State, user: User) -> Bool {
  saved = rules.inside(db.loose_ends.row(card.number)) else return false
  repeats_what_was_said(card, saved)
    and counts_hands(card, saved)
    and traces_journey(card, saved, db)
    and shows_author(card, saved, db)
    and warns_author(card, saved, user)
    and has_latest_instructions(card)
}

spec fn repeats_what_was_said(card: Card, saved: LooseEnd) -> Bool {
  card.details == saved.details
    and card.status == saved.status
    and card.marking.number == card.number
    and card.marking.shift_number == saved.latest.shift.number
    and card.marking.mark == saved.latest.mark
    and card.marking.note == saved.latest.note
}

// The shift that wrote it, the one that holds it, and each one between.
spec fn counts_hands(card: Card, saved: LooseEnd) -> Bool {
  not saved.is_unbroken()
    or card.hands == saved.latest.shift.number - saved.first_shift().number + 1
}

spec fn traces_journey(card: Card, saved: LooseEnd, db: State) -> Bool {
  last = saved.earlier.size
  card.stops.size == last + 1
    and card.circles == card.stops.count(stop => stop.came_full_circle)
    and shows_stop(card.stops[last], saved.latest, db)
    and every at in 0..last { shows_stop(card.stops[at], saved.earlier[at], db) }
}

spec fn shows_stop(shown: ShownStop, stop: Stop, db: State) -> Bool {
  shows_ruling = if stop.ruling is some(ruling) {
    shown.ruling == ShownRuling {
      supervisor: name_of(db, ruling.supervisor_id),
      made: ruling.made,
      outcome: ruling.outcome,
      note: ruling.note,
    }
  } else {
    shown.ruling is none
  }

  shows_ruling
    and shown.shift.number == stop.shift.number
    and shown.shift.worker == name_of(db, stop.shift.worker_id)
    and shown.shift.started == stop.shift.started
    and shown.mark == stop.mark
    and shown.note == stop.note
    and shown.came_full_circle == stop.came_full_circle
}

// The page starts a new lap at each of the author's stops.
spec fn shows_author(card: Card, saved: LooseEnd, db: State) -> Bool {
  last = saved.earlier.size
  card.author == name_of(db, saved.author_id)
    and card.written == saved.written
    and every at in 0..card.stops.size {
      shift = if at < last { saved.earlier[at].shift } else { saved.latest.shift }
      card.stops[at].is_author == (shift.worker_id == saved.author_id)
    }
}

spec fn warns_author(card: Card, saved: LooseEnd, user: User) -> Bool {
  card.would_come_full_circle
    == (saved.is_open()
      and user.id == saved.author_id
      and circle.nothing_done_since(saved.stops(), user.id))
}

// Nobody is surprised by a full circle when they accept, or warned of one that then doesn't come.
pub proof fn warning_comes_true(card: Card, saved: LooseEnd, user: User, next: Shift) {
  require warns_author(card, saved, user) and saved.is_open() and next.worker_id == user.id

  spec handed = saved.handed_to(next)
  claim card.would_come_full_circle == (handed.is_open() and handed.latest.came_full_circle)
}

spec fn has_latest_instructions(card: Card) -> Bool {
  stops = card.stops
  if card.instructions is none {
    return every stop in stops { not was_sent_around(stop) }
  }

  any at in 0..stops.size {
    was_sent_around(stops[at])
      and card.instructions == stops[at].ruling
      and every later in at + 1..stops.size { not was_sent_around(stops[later]) }
  }
}

spec fn was_sent_around(stop: ShownStop) -> Bool { stop.ruling?.outcome == :sent_around }
