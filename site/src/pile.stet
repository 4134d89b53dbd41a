// Which tab's work is the saved one. Each tab that has any puts it in a pile, in the order of their
// last strokes, and the top is what a reload brings back. So when a tab's strokes are undone, the
// work that they covered is on top again, even if its own tab has closed.
import json { Json }

// A sheet or a drawing, and the time of this tab's last stroke that's still part of it.
pub data Work<T> { value: T, stroked_at: Moment? = none }

pub data Layer<T> { stroked_at: Moment, value: T }
pub Layer<T: Json> is Json

// The oldest is first.
pub type Pile<T> = List<Layer<T>>

// A tab can close without notice, so the pile would otherwise grow with each visit.
const most_layers = 4

fn newest_stroke<T>(pile: Pile<T>) -> Moment { pile.last()?.stroked_at else Moment.epoch() }

// Puts what's saved on top, if it was saved by a version of the page that kept no pile.
pub fn topped_with<T: Copy + Equal>(take pile: Pile<T>, saved: T) -> Pile<T> {
  if pile.last() is some(top) and top.value == saved { return pile }
  pile + [Layer { stroked_at: newest_stroke(pile) + 1ms, value: saved }]
}

// A time that's later than any in the pile, even once it has been topped.
pub fn time_after<T>(pile: Pile<T>) -> Moment { newest_stroke(pile) + 2ms }

// `found` is the layer that was on top when the tab opened, and `own` is the one that it has added.
pub type Tab<T> { found: Layer<T>, own: Layer<T>? = none }

pub fn Tab.new<T: Copy>(pile: Pile<T>) -> Tab<T> { Tab { found: pile[pile.size - 1] } }

pub fn Tab.has_put<T: Equal>(self, work: Work<T>) -> Bool {
  work.stroked_at == @own?.stroked_at and work.value == (@own else @found).value
}

// Returns what's then on top.
pub fn Tab.put<T: Copy + Equal + Owned>(edit self, edit pile: Pile<T>, work: Work<T>) -> T {
  // What another tab has saved since this one opened gives way to a newer stroke, and nothing else.
  claim if (old pile).last() is some(top) and top != old @own and top != old @found {
    is_newer = work.stroked_at is some(time) and time >= top.stroked_at
    identical(result, if is_newer { work.value } else { top.value })
  }

  if @own.take() is some(own) and pile.find(own) is some(at) { pile.remove(at) }
  if work.stroked_at is some(stroked_at) {
    own = Layer { stroked_at, value: work.value }
    @own = own
    below = pile.find_last_where(layer => layer.stroked_at <= stroked_at) else -1
    pile.insert(below + 1, own)
    if pile.size > most_layers { pile.remove(0) }
  } else {
    // Undo can take lines off the drawing that was found, unless it has been saved again since.
    if pile.find(@found) is some(at) { pile[at].value = work.value }
    @found.value = work.value
  }

  pile.last()?.value else work.value
}
