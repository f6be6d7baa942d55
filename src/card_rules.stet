// What a card and a journey have to say about the loose end that they show. These judge
// `cards.card` and `cards.journey`, so don't merge them with those.
import server/backend { User }
import ./account { name_of }
import ./cards { Card, Journey, JourneyEntry, LastWord, ShownRuling, ShownStop, ShownTimeChange }
import ./circle
import ./desk { Shift }
import ./loose_end { LooseEnd, Ruling, Stop }
import ./recorded_names { in_record, worker_of }
import ./rules
import ./state { State }
import ./terms
import ./times { TimeChange }

pub spec fn is_true(card: Card, db: State, user: User, now: Moment) -> Bool {
  saved = rules.inside(db.loose_ends.row(card.number)) else return false
  repeats_what_was_said(card, saved)
    and counts_hands(card, saved)
    and has_trail(card, saved, db)
    and has_last_word(card, saved, db)
    and shows_author(card, saved, db)
    and warns_author(card, saved, user)
    and has_latest_instructions(card, saved, db)
    and shows_time_change(card.last_time_change, saved.time_changes.last(), db)
    and card.is_drifting == terms.is_drifting(saved)
    and card.is_late == terms.is_late(saved, now)
    and card.is_for_later == (saved.latest.times.not_before is some(start) and now < start)
    and card.needs_note_to_finish == terms.finishing_needs_note(saved, now)
}

pub spec fn is_whole(journey: Journey, db: State, user: User, now: Moment) -> Bool {
  saved = rules.inside(db.loose_ends.row(journey.card.number)) else return false
  stops = saved.stops()
  is_true(journey.card, db, user, now)
    and journey.entries.size == stops.size
    and (every at in 0..stops.size { shows_entry(journey.entries[at], stops[at], saved, db) })
    and journey.time_changes.size == saved.time_changes.size
    and every at, change in saved.time_changes {
      shows_time_change(journey.time_changes[at], change, db)
    }
}

spec fn repeats_what_was_said(card: Card, saved: LooseEnd) -> Bool {
  card.details == saved.details
    and card.times == saved.latest.times
    and card.status == saved.status
    and card.marking.number == card.number
    and card.marking.shift_number == saved.latest.shift.number
    and card.marking.mark == saved.latest.mark
    and card.marking.note == saved.latest.note
}

// The shift that wrote it, the one that holds it, and each one between.
spec fn counts_hands(card: Card, saved: LooseEnd) -> Bool {
  not saved.is_unbroken()
    or card.hands == saved.latest.shift.number - saved.first_shift().number + 1
}

// A trail has the last seven shifts and no more, though every full circle is counted.
spec fn has_trail(card: Card, saved: LooseEnd, db: State) -> Bool {
  stops = saved.stops()
  left_out = stops.size - card.trail.size
  card.trail.size == min(stops.size, 7)
    and card.circles == stops.count(stop => stop.came_full_circle)
    and every at in 0..card.trail.size {
      shows_stop(card.trail[at], stops[left_out + at], saved, db)
    }
}

// The page starts a new lap at each of the author's stops.
spec fn shows_stop(shown: ShownStop, stop: Stop, saved: LooseEnd, db: State) -> Bool {
  shown.shift.number == stop.shift.number
    and shown.shift.worker == worker_of(db, stop.shift)
    and shown.shift.started == stop.shift.started
    and shown.is_author == (stop.shift.worker_id == saved.author_id)
    and shown.mark == stop.mark
    and shown.is_excused == stop.is_excused()
    and shown.came_full_circle == stop.came_full_circle
}

spec fn shows_entry(entry: JourneyEntry, stop: Stop, saved: LooseEnd, db: State) -> Bool {
  shows_stop(entry.stop, stop, saved, db)
    and entry.worker_now == name_of(db, stop.shift.worker_id)
    and entry.note == stop.note
    and shows_ruling(entry.ruling, stop.ruling, db)
}

spec fn shows_ruling(shown: ShownRuling?, saved: Ruling?, db: State) -> Bool {
  ruling = saved else return shown is none
  shown == ShownRuling {
    supervisor: in_record(db, ruling.supervisor_id, ruling.supervisor_name),
    supervisor_now: name_of(db, ruling.supervisor_id),
    made: ruling.made,
    outcome: ruling.outcome,
    note: ruling.note,
  }
}

spec fn shows_time_change(shown: ShownTimeChange?, saved: TimeChange?, db: State) -> Bool {
  change = saved else return shown is none
  shown == ShownTimeChange {
    shift_number: change.shift_number,
    changer: in_record(db, change.changer_id, change.changer_name),
    changer_now: name_of(db, change.changer_id),
    made: change.made,
    from: change.from,
    to: change.to,
    reason: change.reason,
  }
}

spec fn has_last_word(card: Card, saved: LooseEnd, db: State) -> Bool {
  stops = saved.earlier
  if card.last_word is none {
    return every stop in stops { stop.note.is_blank() }
  }

  any at in 0..stops.size {
    not stops[at].note.is_blank()
      and card.last_word
        == LastWord { worker: worker_of(db, stops[at].shift), note: stops[at].note }
      and every later in at + 1..stops.size { stops[later].note.is_blank() }
  }
}

spec fn shows_author(card: Card, saved: LooseEnd, db: State) -> Bool {
  card.author == name_of(db, saved.author_id) and card.written == saved.written
}

spec fn warns_author(card: Card, saved: LooseEnd, user: User) -> Bool {
  card.would_come_full_circle
    == (saved.is_open()
      and user.id == saved.author_id
      and circle.nothing_done_since(saved.stops(), user.id)
      and not was_sent_around(saved.latest))
}

// Nobody is surprised by a full circle when they accept, or warned of one that then doesn't come.
pub proof fn warning_comes_true(card: Card, saved: LooseEnd, user: User, next: Shift) {
  require warns_author(card, saved, user) and saved.is_open() and next.worker_id == user.id

  spec handed = saved.handed_to(next)
  claim card.would_come_full_circle == (handed.is_open() and handed.latest.came_full_circle)
}

spec fn has_latest_instructions(card: Card, saved: LooseEnd, db: State) -> Bool {
  stops = saved.stops()
  if card.instructions is none {
    return every stop in stops { not was_sent_around(stop) }
  }

  any at in 0..stops.size {
    was_sent_around(stops[at])
      and shows_ruling(card.instructions, stops[at].ruling, db)
      and every later in at + 1..stops.size { not was_sent_around(stops[later]) }
  }
}

spec fn was_sent_around(stop: Stop) -> Bool { stop.ruling?.outcome == :sent_around }
