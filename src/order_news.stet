// Keeps track of one beat's orders and call-offs, to decide whom the line about each unit names and
// who hears it.
import ./parade { Act, Order, Unit }

// The marshal whom a line names, as the one who gave an order or as the one who left.
pub type Source = order(marshal: Text) | call_off(marshal: Text)

// Every player hears it, apart from `except`.
pub data Line { source: Source, orders: List<Order>, except: Text? }

// What has happened to a unit on this beat, since it last gained or lost a marshal.
data Stint { has_order: Bool = false, has_call_off: Bool = false }

// `before` is the unit as the beat's first order or call-off found it.
data Entry { before: Unit, source: Source, stint: Stint = Stint {} }

pub type OrderNews { entries: Map<Act, Entry> = Map() }

pub fn OrderNews.new() -> OrderNews { OrderNews {} }

// Here and in `note_call_off`, `before` is the unit as it was just before the change.
pub fn OrderNews.note_order(edit self, before: Unit, marshal: Str) {
  source = Source.order(marshal)
  edit entry = @entries.get_or_insert_by(before.act, () => Entry { before, source })
  entry.stint.has_order = true
  entry.source = source
}

pub fn OrderNews.note_call_off(edit self, before: Unit, marshal_who_left: Str) {
  source = Source.call_off(marshal_who_left)
  edit entry = @entries.get_or_insert_by(before.act, () => Entry { before, source })
  entry.stint.has_call_off = true

  // A new marshal who has given an order on this beat is still the one to name.
  if not entry.stint.has_order { entry.source = source }
}

// Whoever takes the unit or the old marshal's name is another player, who has seen none of this.
pub fn OrderNews.note_change_of_marshal(edit self, act: Act) {
  if edit @entries.get(act) is some(entry) { entry.stint = Stint {} }
}

// A marshal has had a reply to each of their own orders, so they don't need the line that names
// them, unless something was also called off under them.
fn Entry.who_already_knows(self) -> Text? {
  :order(marshal) = @source else return none
  if @stint.has_order and not @stint.has_call_off { marshal } else { none }
}

// Ends the beat for a unit, which mustn't have moved yet. It has no line if its plans are as they
// were.
pub fn OrderNews.take_line(edit self, unit: Unit) -> Line? {
  entry = try @entries.swap_remove(unit.act)
  orders = unit.orders_since(entry.before)
  if orders.is_empty() { return none }
  Line { source: entry.source, orders, except: entry.who_already_knows() }
}
