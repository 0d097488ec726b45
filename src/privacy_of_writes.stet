// Proofs that mutations give no secret away, either in their replies and refusals or in the rows
// that they save. Nothing calls these. Each makes a change in two states, and compares the
// outcomes.
import calls { CallError, Edit, Seen }
import error
import time { Date }
import server/backend { Tx, User }
import ../share/prices { Price }
import ./account
import ./facts
import ./gifts
import ./matching
import ./orders { Choice }
import ./packing
import ./privacy
import ./roles { Role }
import ./rows { Gift, GiftMeals, Name, OrderKey }
import ./state { State }

// Each mutation of these rows that a family or a packer can call. A new one needs a case here, and
// a proof below.
type Write =
  | place(Date, Seen<Price>, Choice, GiftMeals?)
  | change(Date, Edit<Choice>)
  | cancel(Date, Seen<Choice>)
  | give(Date, Seen<Price>, GiftMeals)
  | take_back(Text)
  | set_packed(OrderKey, Seen<Int>, Bool)
  | set_collected(OrderKey, Bool)
  | rename(Edit<Name>)

type Reply = done | choice(Choice) | name(Name) | refused(CallError) | failed(error.Error)

fn send(edit db: State, edit tx: Tx, user: User, write: Write) -> Reply {
  match write {
    :place(date, price, choice, gift_meals) =>
      orders.place(edit db, edit tx, date, price, choice, gift_meals)
    :change(date, change) => return :choice(orders.change(user, edit db, edit tx, date, change))
    :cancel(date, seen) => orders.cancel(user, edit db, edit tx, date, seen)
    :give(date, price, meals) => gifts.give(edit db, edit tx, date, price, meals)
    :take_back(id) => gifts.take_back(user, edit db, id)
    :set_packed(key, meals, is_packed) =>
      packing.set_packed(edit db, edit tx, key, meals, is_packed)
    :set_collected(key, is_collected) => packing.set_collected(edit db, edit tx, key, is_collected)
    :rename(change) => return :name(account.rename(edit db, edit tx, change))
  }

  :done
}

data World { db: State, tx: Tx }

fn World.attempt(edit self, user: User, write: Write) -> Reply fails nothing {
  send(edit @db, edit @tx, user, write) catch failure {
    match failure {
      CallError(refusal) => :refused(refusal)
      error.Error(it) => :failed(it)
    }
  }
}

// ## A caller learns nothing about anyone else

// One user in two worlds, which may differ in any notes, requests, draws and payments but that
// user's, and in one gift that isn't theirs, or in how much of a packer's own is used. One gift is
// enough, since any number can be changed in turn.
pub data Twins { one: World, other: World, user: User, gift_id: Text, other_gift: Gift? }

// Whether the user gets the same answer in both worlds, and still can't tell them apart afterward.
inline fn Twins.agree_on(edit self, write: Write) -> ProofOnly<Bool> fails nothing {
  can_tell = can_tell_apart(@user, @one.db.gifts.get(@gift_id), @other_gift)
  if can_tell or @one.tx.user_id != @user.id { return proof_only(true) }
  @other.tx = copy @one.tx
  @other.db.gifts = copy @one.db.gifts
  if @other_gift is some(gift) {
    @other.db.gifts.put(@gift_id, gift)
  } else {
    @other.db.gifts.remove(@gift_id)
  }

  // The limit on unpaid gifts only counts the user's own.
  unpaid = @one.db.gifts.count_by(it => it.unpaid, @user.id)
  other_unpaid = @other.db.gifts.count_by(it => it.unpaid, @user.id)
  prove unpaid == other_unpaid

  spec began_alike = look_alike_to(@user, @one.db, @other.db)
  reply = @one.attempt(@user, write)
  other_reply = @other.attempt(@user, write)
  proof_only(
    if began_alike {
      identical(reply, other_reply) and look_alike_to(@user, @one.db, @other.db)
    }
  )
}

spec fn look_alike_to(user: User, one: State, other: State) -> Bool {
  have_same_open_rows(one, other) and privacy.agree_on_own(one, other, user.id) and every id: Text {
    not can_tell_apart(user, one.gifts.row(id), other.gifts.row(id))
  }
}

fn can_tell_apart(user: User, gift: Gift?, other: Gift?) -> Bool {
  if not is_from(user.id, gift) and not is_from(user.id, other) { return false }
  if user.role == Role.packer.rank() { not is_same_but_for_use(gift, other) } else { gift != other }
}

fn is_same_but_for_use(gift: Gift?, other: Gift?) -> Bool {
  gift.map(it => privacy.as_given(it)) == other.map(it => privacy.as_given(it))
}

fn is_from(household: Str, gift: Gift?) -> Bool { gift?.giver == :household(household) }

// These are the tables that the calendar and the packing list are made from.
spec fn have_same_open_rows(one: State, other: State) -> Bool {
  identical(one.kitchen, other.kitchen)
    and identical(one.names, other.names)
    and identical(one.evenings, other.evenings)
    and identical(one.orders, other.orders)
}

pub fn placing_tells_nothing(
  edit twins: Twins,
  date: Date,
  price: Seen<Price>,
  choice: Choice,
) -> ProofOnly<Bool> fails nothing {
  claim result

  twins.agree_on(:place(date, price, choice, none))
}

pub fn placing_with_a_gift_tells_nothing(
  edit twins: Twins,
  date: Date,
  price: Seen<Price>,
  choice: Choice,
  gift_meals: GiftMeals,
) -> ProofOnly<Bool> fails nothing {
  claim result

  twins.agree_on(:place(date, price, choice, gift_meals))
}

pub fn changing_tells_nothing(
  edit twins: Twins,
  date: Date,
  change: Edit<Choice>,
) -> ProofOnly<Bool> fails nothing {
  claim result

  twins.agree_on(:change(date, change))
}

pub fn canceling_tells_nothing(edit twins: Twins, date: Date, seen: Seen<Choice>) -> ProofOnly<Bool>
    fails nothing {
  claim result

  twins.agree_on(:cancel(date, seen))
}

pub fn giving_tells_nothing(
  edit twins: Twins,
  date: Date,
  price: Seen<Price>,
  meals: GiftMeals,
) -> ProofOnly<Bool> fails nothing {
  claim result

  twins.agree_on(:give(date, price, meals))
}

pub fn taking_back_tells_nothing(edit twins: Twins, id: Text) -> ProofOnly<Bool> fails nothing {
  claim result

  twins.agree_on(:take_back(id))
}

pub fn packing_tells_nothing(
  edit twins: Twins,
  key: OrderKey,
  meals: Seen<Int>,
  is_packed: Bool,
) -> ProofOnly<Bool> fails nothing {
  claim result

  twins.agree_on(:set_packed(key, meals, is_packed))
}

pub fn collecting_tells_nothing(
  edit twins: Twins,
  key: OrderKey,
  is_collected: Bool,
) -> ProofOnly<Bool> fails nothing {
  claim result

  twins.agree_on(:set_collected(key, is_collected))
}

pub fn renaming_tells_nothing(edit twins: Twins, change: Edit<Name>) -> ProofOnly<Bool>
    fails nothing {
  claim result

  twins.agree_on(:rename(change))
}

// ## Nobody else learns that a family asked

// How many meals a family asks for makes no difference to any row but its request.
pub fn asking_leaves_no_trace(
  edit twins: Twins,
  date: Date,
  price: Seen<Price>,
  choice: Choice,
  other_choice: Choice,
  gift_meals: GiftMeals?,
) -> ProofOnly<Bool> fails nothing {
  claim result

  if choice.meals != other_choice.meals { return proof_only(true) }
  twins.other = copy twins.one
  reply = twins.one.attempt(twins.user, :place(date, price, choice, gift_meals))
  other_reply = twins.other.attempt(twins.user, :place(date, price, other_choice, gift_meals))
  proof_only(
    identical(reply, other_reply)
      and differ_only_in_request(twins.one.db, twins.other.db, (date, (old twins).one.tx.user_id))
  )
}

pub fn asking_later_leaves_no_trace(
  edit twins: Twins,
  date: Date,
  saved: Choice,
  choice: Choice,
  other_choice: Choice,
) -> ProofOnly<Bool> fails nothing {
  claim result

  if choice.meals != other_choice.meals { return proof_only(true) }
  twins.other = copy twins.one
  is_saved = twins.one.attempt(twins.user, :change(date, Edit.of(saved, choice))) is :choice(_)
  is_other_saved =
    twins.other.attempt(twins.user, :change(date, Edit.of(saved, other_choice))) is :choice(_)
  proof_only(
    is_saved == is_other_saved
      and differ_only_in_request(twins.one.db, twins.other.db, (date, (old twins).one.tx.user_id))
  )
}

// Every order is placed and changed by `orders.save`. Whoever it's for and whoever enters it, that
// accepts the same orders, and saves the same rows apart from the mark.
pub fn who_entered_leaves_no_trace(
  edit one: State,
  edit other: State,
  key: OrderKey,
  choice: Choice,
  now: Moment,
) -> ProofOnly<Bool> fails nothing {
  claim result

  other = copy one
  is_saved = is_saved_by(edit one, key, choice, now, by_organizer: false)
  is_other_saved = is_saved_by(edit other, key, choice, now, by_organizer: true)
  proof_only(
    is_saved == is_other_saved
      and differ_only_in_request(one, other, key)
      and facts.asked(one.requests, key) == facts.asked(other.requests, key)
      and facts.covered(one.requests, key) == facts.covered(other.requests, key)
  )
}

fn is_saved_by(
  edit db: State,
  key: OrderKey,
  choice: Choice,
  now: Moment,
  by_organizer: Bool,
) -> Bool {
  orders.save(edit db, key, choice, now, by_organizer) catch _ { return false }
  true
}

spec fn differ_only_in_request(one: State, other: State, key: OrderKey) -> Bool {
  have_same_open_rows(one, other)
    and identical(one.gifts, other.gifts)
    and identical(one.draws, other.draws)
    and identical(one.payments, other.payments)
    and every it: OrderKey {
      it == key or identical(one.requests.row(it), other.requests.row(it))
    }
}

// Matching leaves the same evenings and the same orders, whoever asked and whoever gave.
pub fn matching_leaves_no_trace(edit one: State, edit other: State, now: Moment) -> ProofOnly<Bool>
    fails nothing {
  claim result

  spec began_alike = have_same_open_rows(one, other)
  matching.settle(edit one, now)
  matching.settle(edit other, now)
  proof_only(
    if began_alike {
      identical(one.kitchen, other.kitchen)
        and identical(one.names, other.names)
        and identical(one.orders, other.orders)
        and every date: Date { one.evenings.row(date) == other.evenings.row(date) }
    }
  )
}

// All that a request can change about a gift is how much of it is used.
pub fn matching_only_uses_gifts(edit one: State, edit other: State, now: Moment) -> ProofOnly<Bool>
    fails nothing {
  claim result

  spec began_alike = have_same_gifts_but_for_use(one, other)
  matching.settle(edit one, now)
  matching.settle(edit other, now)
  proof_only(if began_alike { have_same_gifts_but_for_use(one, other) })
}

spec fn have_same_gifts_but_for_use(one: State, other: State) -> Bool {
  every id: Text { is_same_but_for_use(one.gifts.row(id), other.gifts.row(id)) }
}
