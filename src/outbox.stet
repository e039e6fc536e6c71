// The readings that one client has yet to be sent. Its own task writes their lines, so a publisher
// doesn't wait for that.
import big { Integer }
import bytes { Anywhere, Bytes }
import shared_state { Queue, Visitor }
import ./chains { leads_to }
import ./fraction { Fraction }
import ./lag { small_backlog }
import ./names { Name }
import ./rulebook { Rulebook }
import ./subscription { are_all_of, Reading, Subscription }

// About what a MSG line has besides its name.
const line_overhead = 12

// How many of the newest readings are kept as they are. The rest go in parcels.
fn max_loose(backlog: Size) -> Size {
  if backlog > small_backlog { 64 } else { 500 }
}

const parcel_size = 4 << 10

// A reading under one name, and the subscriptions that its client had when it was published.
pub data Mail { reading: Frozen<Reading>, own: Frozen<List<Subscription>> }

// How many lines this is, for one subscription and name.
spec fn Mail.copies(self, subscription: Subscription, name: Name) -> Int {
  is_for_it = @reading.name == name and subscription.filter.asks_for(name)
  if is_for_it { @own.count_of(subscription) } else { 0 }
}

// The subscriptions that each get a line.
pub fn Mail.recipients(self) -> List<read Subscription> {
  claim every subscription: Subscription {
    result.count(each => each == subscription) == @copies(subscription, @reading.name)
  }

  var recipients = List<read Subscription>()
  for done, each in @own.value {
    invariant every subscription: Subscription {
      recipients.count(other => other == subscription)
        == if subscription.filter.asks_for(@reading.name) {
          @own.value[..done].count_of(subscription)
        } else {
          0
        }
    }

    if each.filter.matches(@reading.name) { recipients.push(each) }
  }

  recipients
}

// What it adds to a backlog, which is about one line's bytes.
pub fn Mail.size(self) -> Size {
  parts = @reading.name.parts
  parts.sum(part => part.size) + parts.size - 1 + line_overhead
}

// Mail that's packed into one block. A loose reading is many small blocks, which share their pages
// with the last readings, so freeing a long backlog of them would give little memory back.
type Parcel {
  readings: List<u8> = [],
  owns: List<Frozen<List<Subscription>>> = [],
  bytes_taken: Int = 0,
  mails_taken: Size = 0,
}

fn Parcel.add(edit self, mail: Mail) {
  reading: Reading = mail.reading
  bytes.encode_to(reading.name.path(), edit @readings)
  bytes.encode_to(reading.value.numerator, edit @readings)
  bytes.encode_to(reading.value.denominator, edit @readings)
  @owns.push(mail.own)
}

fn Parcel.is_empty(self) -> Bool { @mails_taken == @owns.size }

fn Parcel.take_oldest(edit self) -> Mail {
  name = names.parse_name(@unpack<Text>()) catch _ { panic("a name's path reads back") }
  value = Fraction { numerator: @unpack<Integer>(), denominator: @unpack<Integer>() }
  own = @owns[@mails_taken]
  @mails_taken += 1
  Mail { reading: Frozen.of(Reading { name, value }), own }
}

fn Parcel.unpack<T: Bytes<Anywhere> + Owned>(edit self) -> T {
  bytes.try_decode_at<T>(@readings, edit @bytes_taken) else panic("it's read as it was written")
}

pub type Outbox {
  parcels: Queue<Parcel> = Queue(),  // older than all that's in `waiting`
  waiting: Queue<Mail> = Queue(),
  pub readonly size: Size = 0,
  before_hold: Size? = none,  // While newer mail is held back, how much of `size` isn't.
  pub readonly was_held: Bool = false,  // from a hold until nothing is left waiting
  pub readonly has_lost_mail: Bool = false,  // to its limit, or to `cut_off`
  pub readonly history: ProofOnly<List<Mail>> = proof_only([]),  // all that was ever queued
}
  claim every method { @carries_on_from(old self) }

// New mail goes after the earlier. Once any is lost, so is all that comes later, so that a client
// never sees a gap.
pub spec fn Outbox.carries_on_from(self, earlier: Outbox) -> Bool {
  earlier.history.is_prefix_of(@history)
    and if earlier.has_lost_mail { @has_lost_mail and @history == earlier.history } else { true }
}

pub fn Outbox.new() -> Outbox { Outbox {} }

pub fn Outbox.visit_tables(edit self, edit visitor: Visitor) {
  @parcels.visit(edit visitor)
  @waiting.visit(edit visitor)
}

// How many lines have ever been queued for this subscription under this name.
pub spec fn Outbox.copies(self, subscription: Subscription, name: Name) -> Int {
  @history.sum(mail => mail.copies(subscription, name))
}

// How many lines a client with these subscriptions is owed of one reading, for this one and name.
pub spec fn owed(
  own: [Subscription],
  published: Reading,
  book: Rulebook,
  subscription: Subscription,
  name: Name,
) -> Int {
  is_due = subscription.filter.asks_for(name) and leads_to(book, published.name, name)
  if is_due { own.count_of(subscription) } else { 0 }
}

// Whether all that's been queued since `earlier` is this reading, with its exact value, for the
// client's own subscriptions.
pub spec fn Outbox.got_only(
  self,
  earlier: Outbox,
  own: [Subscription],
  published: Reading,
  book: Rulebook,
) -> Bool {
  opaque
  @carries_on_from(earlier) and every i in earlier.history.size..@history.size {
    @history[i].own.value == own and @history[i].reading.comes_of(published, book)
  }
}

// Whether all that the client is owed of this reading has been queued since `earlier`, unless it
// has fallen too far behind.
pub spec fn Outbox.got_all(
  self,
  earlier: Outbox,
  own: [Subscription],
  published: Reading,
  book: Rulebook,
) -> Bool {
  opaque
  @has_lost_mail or every subscription: Subscription, name: Name {
    @copies(subscription, name) - earlier.copies(subscription, name)
      >= owed(own, published, book, subscription, name)
  }
}

// Queues a reading under each name that a client's subscriptions ask for. `readings` are what the
// rules of `book` make of `published`.
pub fn Outbox.deliver(
  edit self,
  own: Frozen<List<Subscription>>,
  published: Reading,
  readings: [Frozen<Reading>],
  book: Rulebook,
  limit: Size,
) {
  proved require are_all_of(readings, published, book)

  claim @got_only(old self, own.value, published, book)
  claim @got_all(old self, own.value, published, book)

  // The publisher doesn't pay for a client's subscriptions: however many there are, the queue grows
  // by no more than the reading has names.
  claim @waiting.size() <= (old @waiting).size() + readings.size

  // Nothing is queued twice.
  claim every subscription: Subscription, name: Name {
    @copies(subscription, name) - (old self).copies(subscription, name)
      <= owed(own.value, published, book, subscription, name)
  }

  for done, reading in readings {
    invariant @waiting.size() <= (old @waiting).size() + done
    invariant every subscription: Subscription, name: Name {
      @copies(subscription, name) - (old self).copies(subscription, name)
        == if readings[..done].count(each => each.name == name) > 0 {
          owed(own.value, published, book, subscription, name)
        } else {
          0
        }
    }

    if is_wanted(reading.name, own.value) { @add(Mail { reading, own }, limit) }
    if @has_lost_mail { return }
  }
}

fn is_wanted(name: Name, own: [Subscription]) -> Bool { own.any(each => each.filter.matches(name)) }

// Whether `deliver` would have anything to queue.
pub fn is_any_wanted(readings: [Frozen<Reading>], own: [Subscription]) -> Bool {
  claim every published: Reading, book: Rulebook {
    if not result and are_all_of(readings, published, book) {
      is_owed_nothing(own, published, book)
    }
  }

  readings.any(reading => is_wanted(reading.name, own))
}

pub spec fn is_owed_nothing(own: [Subscription], published: Reading, book: Rulebook) -> Bool {
  opaque
  every each in own {
    every name: Name {
      not (each.filter.asks_for(name) and leads_to(book, published.name, name))
    }
  }
}

fn Outbox.add(edit self, mail: Mail, limit: Size) {
  // Mail is only lost if the client is too far behind. Otherwise it's last in the queue.
  claim @has_lost_mail == (old @has_lost_mail or old @size + mail.size() > limit)
  claim if @has_lost_mail {
    @history == old @history and identical(@waiting, old @waiting)
  } else {
    @history == old @history + [mail] and @waiting.get((old @waiting).size()) == mail
  }

  size = mail.size()
  if @size + size > limit { @has_lost_mail = true }
  if @has_lost_mail { return }
  @size += size
  @waiting.push_back(mail)
  @history = proof_only(@history + [mail])
}

pub fn Outbox.needs_packing(self) -> Bool { @waiting.size() > max_loose(@size) }

pub fn Outbox.pack(edit self) {
  claim identical(self, Outbox { ..old self, parcels: @parcels, waiting: @waiting })

  while @needs_packing() {
    var parcel = Parcel {}
    while parcel.readings.size < parcel_size and @waiting.pop_front() is some(mail) {
      parcel.add(mail)
    }

    parcel.readings.shrink_to_fit()
    parcel.owns.shrink_to_fit()
    @parcels.push_back(parcel)
  }
}

fn Outbox.take_oldest(edit self) -> Mail? {
  edit parcel = @parcels.get_to_edit(0) else return @waiting.pop_front()
  mail = parcel.take_oldest()
  if parcel.is_empty() { @parcels.pop_front() }
  mail
}

// Takes the oldest mail, until its size comes to `wanted` or there's no more.
pub fn Outbox.take_mail(edit self, wanted: Size) -> List<Mail> {
  var taken = List<Mail>(), size = 0
  while size < wanted and @take_oldest() is some(mail) {
    size += mail.size()
    taken.push(mail)
  }

  @size -= size
  if edit @before_hold is some(before) { before -= size }
  @note_if_caught_up()
  taken
}

// How many bytes of the oldest mail may be sent now.
pub fn Outbox.due(self) -> Size { @before_hold else @size }

// Mail that's queued from now until the release isn't due.
pub fn Outbox.hold(edit self) {
  @before_hold = @due()
  @was_held = true
}

pub fn Outbox.release(edit self) {
  @before_hold = none
  @note_if_caught_up()
}

fn Outbox.note_if_caught_up(edit self) {
  if @size == 0 and @before_hold is none { @was_held = false }
}

// Drops all that's waiting, and so all that comes later.
pub fn Outbox.cut_off(edit self) {
  @has_lost_mail = true
  @parcels = Queue()
  @waiting = Queue()
  @size = 0
  @release()
}

// ## Lemmas

pub proof fn nothing_queued(
  outbox: Outbox,
  own: [Subscription],
  published: Reading,
  book: Rulebook,
) {
  about outbox.got_only(outbox, own, published, book)
  claim outbox.got_only(outbox, own, published, book)
}

pub proof fn nothing_owed(
  outbox: Outbox,
  earlier: Outbox,
  own: [Subscription],
  published: Reading,
  book: Rulebook,
) {
  about outbox.got_all(earlier, own, published, book)

  require outbox.got_only(earlier, own, published, book)
  require is_owed_nothing(own, published, book)

  claim outbox.got_all(earlier, own, published, book)
}

pub proof fn queued_in_turn(
  first: Outbox,
  second: Outbox,
  third: Outbox,
  own: [Subscription],
  published: Reading,
  book: Rulebook,
) {
  about second.got_only(first, own, published, book), third.got_only(second, own, published, book)

  require second.got_only(first, own, published, book), third.got_only(second, own, published, book)

  claim third.got_only(first, own, published, book)
  claim if third.got_all(second, own, published, book) {
    third.got_all(first, own, published, book)
  }
}
