// What it means for an event to have had its turn. None of this is built into the program.
import ./kitchen { NeedId }
import ./laws
import ./schedule { Schedule }

// An event only rents or goes short if none of our own pieces could have served it, when no events
// but those ahead of it had any. And it has kept all that it was given then.
pub spec fn had_its_turn(schedule: Schedule, event: Size) -> Bool {
  opaque
  any then: Schedule { was_at_turn(schedule, event, then) }
}

pub spec fn was_at_turn(schedule: Schedule, event: Size, then: Schedule) -> Bool {
  served = schedule.kitchen.events.get(event) else return false
  identical(then.kitchen, schedule.kitchen)
    and every need in 0..served.needs.size { then.has_done_all_for(NeedId { event, need }) }
    and every id: NeedId, is_rented: Bool {
      if laws.is_ahead(schedule.kitchen, id.event, event) {
        then.given(id, is_rented) == schedule.given(id, is_rented)
      } else if id.event == event and not is_rented {
        then.given(id, is_rented) <= schedule.given(id, is_rented)
      } else {
        then.given(id, is_rented) == 0
      }
    }
}

pub proof fn later_events_change_nothing(
  before: Schedule,
  after: Schedule,
  event: Size,
  later: Size,
) {
  require had_its_turn(before, event), laws.is_ahead(before.kitchen, event, later)
  require after.differs_only_for(later, before)
  claim had_its_turn(after, event)

  prove every then: Schedule {
    if was_at_turn(before, event, then) { was_at_turn(after, event, then) }
  }
}
