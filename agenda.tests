import random

test "the oldest reminder always comes first" (seed: u32) {
  var rng = random.new(seed), agenda = Agenda(20), model = List<Reminder>(), now = 0s
  for step in 1..=120 {
    now += rng.below(3) * 1s
    choice = rng.below(4)
    if step % 40 == 0 {
      for at in 0..model.size {
        if agenda.unordered()[at].id % 3 == 0 { agenda.cancel(at) }
      }

      agenda.remove_canceled()
      model.retain(reminder => reminder.id % 3 != 0)
      expect agenda.unordered().sorted_by(each => each.id) == model.sorted_by(each => each.id)
    } else if choice < 2 and model.size < 20 {
      reminder = Reminder { id: u64(step), heard_at: now }
      agenda.add_newest(reminder)
      model.push(reminder)
    } else if agenda.oldest() is some(oldest) {
      model.retain(reminder => reminder != oldest)
      if choice == 2 {
        agenda.remove_oldest()
      } else {
        heard_at = oldest.heard_at + rng.below((now - oldest.heard_at).seconds() + 1) * 1s
        agenda.postpone_oldest(heard_at)
        model.push(Reminder { ..oldest, heard_at })
      }
    }

    expect agenda.oldest()?.heard_at == model.map(reminder => reminder.heard_at).min()
    if agenda.oldest() is some(oldest) { expect model.has(oldest) }
  }
}
