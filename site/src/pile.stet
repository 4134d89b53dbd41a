// Which tab's work is the saved one. Each tab that has any puts it in a pile, in the order of their
// last strokes, and the top is what a reload brings back. So when a tab's strokes are undone, the
// work that they covered is on top again, even if its own tab has closed.
import json { Json }

// A sheet or a drawing, and the time of the last stroke that's still part of it. A tab has no time
// for work that it found saved, until it makes a stroke of its own.
pub data Work<T> { stroked_at: Moment? = none, value: T }
pub Work<T: Json> is Json

fn Work.is_newer_than<T>(self, other: Work<T>) -> Bool {
  @stroked_at is some(time) and other.stroked_at is some(earlier) and time > earlier
}

// The oldest is first.
pub type Pile<T> = List<Work<T>>

// Only dated work is put in a pile. An older page couldn't read any other.
spec fn is_dated<T>(pile: Pile<T>) -> Bool {
  every work in pile { work.stroked_at is not none }
}

// A tab can close without notice, so the pile would otherwise grow with each visit.
const most_kept = 4

// The pile with what's saved on top. That isn't there already on a first visit, when it's the blank
// that Undo comes back to, or if it was saved by a version of the page that kept no pile.
pub fn topped_with<T: Copy + Equal>(take pile: Pile<T>, saved: T) -> Pile<T> {
  claim not result.is_empty() and (if is_dated(pile) { is_dated(result) })

  if pile.last() is some(top) and top.value == saved { return pile }
  pile + [Work { stroked_at: time_for_topping(pile), value: saved }]
}

fn time_for_topping<T>(pile: Pile<T>) -> Moment {
  just_after(pile.last()?.stroked_at else Moment.epoch())
}

// A time that's later than any in the pile, even once it has been topped.
pub fn time_after<T>(pile: Pile<T>) -> Moment { just_after(time_for_topping(pile)) }

// Times are saved to the millisecond.
fn just_after(time: Moment) -> Moment { time + 1ms }

// `found` is the work that was saved when the tab opened, and `own` is what it has added.
pub type Tab<T> { found: Work<T>, own: Work<T>? = none }

pub fn Tab.new<T: Copy + Equal>(take pile: Pile<T>, saved: T) -> Tab<T> {
  topped = topped_with(pile, saved)
  Tab { found: topped[topped.size - 1] }
}

pub fn Tab.has_saved<T: Equal>(self, work: Work<T>) -> Bool {
  work.stroked_at == @own?.stroked_at and work.value == (@own else @found).value
}

// Brings the pile up to date with this tab's work, and returns what's then on top.
pub fn Tab.save<T: Copy + Equal + Owned>(edit self, edit pile: Pile<T>, work: Work<T>) -> T {
  // What another tab has saved since this one opened gives way to a newer stroke, and nothing else.
  claim if (old pile).last() is some(top) and top != old @own and top != old @found {
    is_newer = work.stroked_at is some(time) and (top.stroked_at else time) <= time
    identical(result, if is_newer { work.value } else { top.value })
  }

  claim if is_dated(old pile) { is_dated(pile) }

  if @own.take() is some(own) and pile.find(own) is some(at) { pile.remove(at) }
  if work.stroked_at is none { @revise_found(edit pile, work.value) } else { @add(edit pile, work) }
  pile.last()?.value else work.value
}

fn Tab.add<T: Copy + Owned>(edit self, edit pile: Pile<T>, work: Work<T>) {
  @own = work
  below = pile.find_last_where(other => not other.is_newer_than(work)) else -1
  pile.insert(below + 1, work)
  if pile.size > most_kept { pile.remove(0) }
}

// Undo can take lines off the drawing that was found, unless it has been saved again since.
fn Tab.revise_found<T: Copy + Equal + Owned>(edit self, edit pile: Pile<T>, value: T) {
  if pile.find(@found) is some(at) { pile[at].value = value }
  @found.value = value
}
