import ./random_kitchens { Sample }

// Books a piece at a time in the last way that's found, which leaves many groups with like legs.
fn check_estimates(edit schedule: Schedule, id: NeedId) {
  while schedule.missing(id) > 0 {
    var direct = DirectLegs.new(), ways = List<Placement>()
    for group in schedule.groups_of(schedule.kitchen.need(id).kind) {
      for status in Status.all {
        way = converted(schedule, group, id, status, 1) else continue
        just_over = schedule.procedures_added(way) + 1
        expect might_add_fewer(schedule, group, id, status, just_over, edit direct)
        ways.push(way)
      }
    }

    schedule.book(ways.last() else return)
  }
}

test "no conversion is ruled out as longer than it is" {
  set_time_limit(120s)
  sample = each(Sample.all)
  for seed in 0..5000 {
    kitchen = sample.kitchen(u64(seed))
    var schedule = Schedule.new(kitchen.with_working_hours())
    for event in kitchen.serving_order() {
      for need in 0..kitchen.events[event].needs.size {
        check_estimates(edit schedule, NeedId { event, need })
      }
    }
  }
}
