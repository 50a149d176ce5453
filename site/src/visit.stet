// One person's stay in one valley: the light, and what their eye has waited for. None of it is kept
// on the GPU, so the wait isn't lost if the browser takes the GPU away.
import ./ages { Age, Years }
import ./memory { Memory }
import ./pupil { Pupil, Width }
import ./shelf { Wait }

// An ember gives the light that suits one width. The pupil makes its way there and is then held, so
// it stands both for a picture that's held and for a chosen date that the eye is on its way to.
pub type Light = lit | ember(Width) | out

// The width that the pupil settles at by this light.
fn Light.goal(self) -> Width {
  match self {
    :lit => pupil.narrowest
    :ember(width) => width
    :out => pupil.widest
  }
}

// Whole milliseconds on the page's stopwatch. It never goes backward.
pub type Time = Size

// A visit is as things stood at `time`. `stirred_at` is the time of the last press, move or rush.
// `shared` is the deepest wait as it was when the visit last conferred with the memory.
pub type Visit {
  pub readonly valley: u32,
  pub readonly time: Time,
  pub readonly stirred_at: Time = 0,
  pub readonly pupil: Pupil = Pupil(),
  pub readonly light: Light = :lit,
  pub readonly shared: Width = pupil.narrowest,
}

// Nothing is carried over from another valley.
pub fn Visit.new(now: Time, valley: u32 = 1) -> Visit {
  claim result.time == now and result.light == :lit and result.pupil.deepest == 0
  claim result.valley == valley and result.stirred_at == now and result.shared == 0

  Visit { valley, time: now, stirred_at: now }
}

pub fn Visit.is_at_rest(self) -> Bool { @light == :lit and @pupil.width == pupil.narrowest }

// Tells the memory if the wait has gone deeper, and at rest takes up what the memory has.
pub fn Visit.confer(edit self, edit memory: Memory) {
  spec known = (old memory).deepest_in(old @valley)
  spec own = old @pupil.deepest
  claim @valley == old @valley and @time == old @time and @light == old @light
  claim @pupil.width == old @pupil.width and @shared == @pupil.deepest

  // A wait that has gone no deeper isn't told again, so it can't undo another tab's forgetting.
  claim memory.deepest_in(@valley) == if own > old @shared { max(known, own) } else { known }
  claim every other: u32 {
    if other != @valley { memory.deepest_in(other) == (old memory).deepest_in(other) }
  }

  claim @pupil.deepest == if (old self).is_at_rest() { memory.deepest_in(@valley) } else { own }

  if @pupil.deepest > @shared { memory.note(Wait { valley: @valley, width: @pupil.deepest }) }

  if @is_at_rest() { @pupil = Pupil(deepest: memory.deepest_in(@valley)) }
  @shared = @pupil.deepest
}

pub fn Visit.years(self) -> Years { ages.years_at(@pupil.width) }

pub fn Visit.is_widening(self) -> Bool { @pupil.width < @light.goal() }

// The width that a link or the list of ages chose, for as long as the pupil is widening toward it.
pub fn Visit.destination(self) -> Width? {
  if @light is :ember(width) and @is_widening() { width } else { none }
}

// Whether a picture is held, or the pupil is tightening toward one.
pub fn Visit.is_held(self) -> Bool { @light is :ember(_) and not @is_widening() }

// Whether the pupil is tightening, or is on its way back to its deepest wait.
pub fn Visit.is_rushing(self) -> Bool { @pupil.width != min(@light.goal(), @pupil.deepest) }

// Opening a link counts as a press, so it can no more skip a wait than a button can.
pub type Press = toggle_lamp | stay | go_deeper | return_to(Age) | open_link(Years)

// The time before a press was spent in the old light, even if no frame has counted it yet.
pub fn Visit.press(edit self, press: Press, now: Time) {
  require now >= @time
  claim @time == now and @stirred_at == now and @valley == old @valley and @shared == old @shared
  claim old @pupil.deepest <= @pupil.deepest <= old @pupil.deepest + now - old @time

  claim match (press, old @light) {
    (:toggle_lamp, :lit) => @light == :out
    (:toggle_lamp, :ember(_) | :out) => @light == :lit
    (:stay, _) => @light == :ember(@pupil.width)
    (:go_deeper, _) => @light == :out
    (:return_to(age), _) => @light == :ember(age.width())
    (:open_link(years), _) => @light == :ember(ages.width_for(years))
  }

  @catch_up(now)
  @stirred_at = now
  @light = match press {
    :toggle_lamp => if @light == :lit { :out } else { :lit }
    :stay => :ember(@pupil.width)
    :go_deeper => :out
    :return_to(age) => :ember(age.width())
    :open_link(years) => :ember(ages.width_for(years))
  }
}

pub fn Visit.has_seen(self, age: Age) -> Bool {
  Int(age) <= Int(ages.age_at(ages.years_at(@pupil.deepest)))
}

// The ages that have been seen are the first so many, from the newest.
pub fn Visit.count_seen(self) -> Int {
  claim every age: Age { (Int(age) < result) == @has_seen(age) }
  claim Int(ages.age_at(@years())) < result <= Age.all.size

  proof ages.a_wider_pupil_sees_further_back(@pupil.width, @pupil.deepest)
  Age.all.count(age => @has_seen(age))
}

// Notes that something has just moved on the screen, for calm.stet.
pub fn Visit.stir(edit self) { @stirred_at = @time }

pub fn Visit.catch_up(edit self, now: Time) {
  require now >= @time
  spec waited = now - old @time
  claim @time == now and @light == old @light and @valley == old @valley and @shared == old @shared
  claim if @light == :out { @pupil.width >= min(old @pupil.width + waited, pupil.widest) }

  claim if @light == :out and waited >= 60_000 { @pupil.width >= old @pupil.deepest }
  claim if @light == :lit { @pupil.width <= max(old @pupil.width - 10 * waited, 0) }
  claim if @light == :ember(old @pupil.width) { @pupil.width == old @pupil.width }
  claim old @pupil.deepest <= @pupil.deepest <= old @pupil.deepest + waited

  // Any pace but the eye's own, which is the clock's, counts as a rush.
  claim if not (old @pupil.width <= @pupil.width <= old @pupil.width + waited) {
    @stirred_at == now
  }

  if @is_rushing() { @stirred_at = now }
  milliseconds = now - @time
  @time = now
  @pupil.adjust(@light.goal(), milliseconds)
}

// A frame makes no difference to what the next frame or press finds, so neither do any number.
pub proof fn looking_changes_nothing(visit: Visit, frame: Time, press: Press?, now: Time) {
  require visit.time <= frame <= now

  spec watched = visit.after(none, frame).after(press, now)
  spec hidden = visit.after(press, now)
  claim watched.pupil == hidden.pupil
    and watched.light == hidden.light
    and watched.time == hidden.time

  pupil.waits_add_up(visit.pupil, visit.light.goal(), frame - visit.time, now - visit.time)
}

// Whatever came before, a valley is entered by lamplight, with just the wait that it has had.
// What's shown there later is no deeper than that and the time since.
pub proof fn a_valley_shows_only_its_own_wait(
  memory: Memory,
  valley: u32,
  arrived: Time,
  press: Press,
  now: Time,
) {
  require arrived <= now

  spec visit = arrival(memory, valley, arrived)
  claim visit.is_at_rest() and visit.valley == valley
  claim visit.pupil.deepest == memory.deepest_in(valley)
  claim visit.after(press, arrived).after(none, now).pupil.width
    <= memory.deepest_in(valley) + now - arrived
}

spec fn arrival(memory: Memory, valley: u32, now: Time) -> Visit {
  var visit = Visit(now, valley: valley), known = memory
  visit.confer(edit known)
  visit
}

// The screen is kept awake by this, so it has to hold just as long as there's more to wait for.
pub proof fn widening_means_wider_soon(visit: Visit, now: Time) {
  require visit.time < now
  claim visit.is_widening() == (visit.after(none, now).pupil.width > visit.pupil.width)
}

// A press only changes the light, so the picture never jumps at one.
pub proof fn a_press_moves_no_paint(visit: Visit, press: Press, now: Time) {
  require visit.time <= now
  claim visit.after(press, now).pupil == visit.after(none, now).pupil
}

// Whatever the light was, the lamp brings the newest painting back within a quarter of a minute.
pub proof fn relighting_brings_the_years_back(visit: Visit, pressed: Time, now: Time) {
  require visit.light != :lit and visit.time <= pressed and now >= pressed + 15_000
  claim visit.after(:toggle_lamp, pressed).after(none, now).years() == ages.newest
}

// The width at the moment of the press is kept for as long as nothing else is pressed.
pub proof fn staying_holds_the_picture(visit: Visit, pressed: Time, now: Time) {
  require visit.time <= pressed <= now
  claim visit.after(:stay, pressed).after(none, now).pupil == visit.after(none, pressed).pupil
}

// An age counts as seen before the eye has reached its height, and the rest has to be waited for.
pub proof fn choosing_an_age_leads_there(visit: Visit, age: Age, pressed: Time, now: Time) {
  require visit.has_seen(age) and visit.time <= pressed and now >= pressed + 60_000

  spec later = visit.after(:return_to(age), pressed).after(none, now)
  claim ages.age_at(later.years()) == age
  claim if visit.pupil.deepest >= age.width() or now >= pressed + 5 * 60_000 {
    later.years() == age.years
  }

  // A minute brings the pupil back to its deepest wait, and then it keeps the clock's pace.
  spec chosen = visit.after(:return_to(age), pressed).pupil
  pupil.waits_add_up(chosen, age.width(), 60_000, now - pressed)
  prove min(visit.pupil.deepest + now - pressed - 60_000, age.width())
    <= later.pupil.width
    <= age.width()
  ages.an_age_begins_shortly_before_its_height(age, visit.pupil.deepest)
  ages.a_wider_pupil_sees_further_back(min(visit.pupil.deepest, age.width()), later.pupil.width)
  ages.a_wider_pupil_sees_further_back(later.pupil.width, age.width())
}

// Left alone, a link ends at one width and stays there, whatever came before. That takes a minute
// if its date has been waited for, and otherwise no longer than a first visit takes to get there.
pub proof fn a_link_ends_at_one_picture(visit: Visit, years: Years, opened: Time, now: Time) {
  require visit.time <= opened <= now

  spec width = ages.width_for(years)
  spec later = visit.after(:open_link(years), opened).after(none, now)
  spec has_waited = visit.pupil.deepest >= width
  claim if now >= opened + max(width, 15_000) or (has_waited and now >= opened + 60_000) {
    later.pupil.width == width and later.years() == years
  }
}

// The pupil has passed through every width up to its deepest wait.
pub proof fn an_age_is_seen_once_it_has_shown(visit: Visit, age: Age) {
  claim visit.has_seen(age)
    == (any width in 0..=visit.pupil.deepest { ages.age_at(ages.years_at(width)) == age })

  spec deepest = visit.pupil.deepest
  prove every width in 0..=deepest {
    Int(ages.age_at(ages.years_at(width))) <= Int(ages.age_at(ages.years_at(deepest)))
  } by {
    ages.a_wider_pupil_sees_further_back(width, deepest)
  }

  prove if visit.has_seen(age) { ages.age_at(ages.years_at(min(deepest, age.width()))) == age }
}

// The visit after a press, or after a frame if there's none.
pub spec fn Visit.after(self, press: Press?, now: Time) -> Visit {
  require now >= @time

  var visit = self
  if press is some(pressed) { visit.press(pressed, now) } else { visit.catch_up(now) }
  visit
}
