// How a zone chooses its next item, from its waiting line or else from its loop.
import ./clock { Second }
import ./item { Area, Item }
import ./outlook { Outlook }
import ./specs/player { Chooser, Queue }

// `next` is where the loop has got to, and `line` has the slots of the items that are waiting.
// `join_times` has, for each item, the seconds at which it has joined the line.
pub data Cursor { next: Size = 0, line: List<Int> = [], join_times: List<List<Int>> }

pub spec fn Cursor.queue(self) -> Queue { Queue { next: @next, line: @line } }

// Each item that's new in the line has been noted as joining it now, and no other has.
pub spec fn Cursor.has_noted_joins(self, earlier: Cursor, now: Second) -> Bool {
  @join_times.size == earlier.join_times.size and every slot, times in earlier.join_times {
    @join_times[slot]
      == if @line.has(slot) and not earlier.line.has(slot) { times + [now] } else { times }
  }
}

// What a zone has to choose from at one second. The items of `barred` advertisers are blocked, and
// the outlook may block more of the ticker's.
pub data Options { zone: Area, items: [Item], now: Second, barred: [Int], outlook: read Outlook }

pub spec fn Options.match_up_with(self, plain: Chooser) -> Bool {
  @items == plain.items
    and @now == plain.time
    and @zone == plain.zone
    and identical(@outlook.as_plain(), plain.outlook)
    and @outlook.has_ticker_at(@now)
    and every id: Int { @barred.has(id) == plain.bars(id) }
}

fn Options.is_allowed(self, slot: Int) -> Bool { @items[slot].is_allowed_at(@now) }

fn Options.can_play(self, slot: Int) -> Bool {
  proved require @outlook.has_ticker_at(@now)

  @is_allowed(slot)
    and not (@items[slot].advertiser is some(id) and @barred.has(id))
    and not (@zone == :ticker and @outlook.blocks(@items[slot], @now))
}

// Returns the slot of the item that starts, or none if the zone is blank.
pub fn Cursor.choose(edit self, options: Options, plain: ProofOnly<Chooser>) -> Int? {
  proved require options.match_up_with(plain)
  proved require @next <= options.items.size
  claim @has_noted_joins(old self, options.now)
  claim result == plain.choose((old self).queue()).slot
  claim @queue() == plain.choose((old self).queue()).queue

  @line.retain(slot => options.is_allowed(slot))
  spec waiting = (old self).queue().line.filter(slot => plain.is_allowed(slot))
  prove @line == waiting
  size = options.items.size
  if @line.find_where(slot => options.can_play(slot)) is some(index) {
    slot = @line.remove(index)
    next_allowed = go_round(@next, size, it => options.is_allowed(it))
    prove next_allowed == player.first_allowed(plain.items, @next, plain.time)
    if next_allowed == slot { @next = slot + 1 }
    return slot
  }

  found = go_round(@next, size, slot => options.can_play(slot))
  if found is some(slot) and slot >= @next {
    @pass_over(@next, slot, options, plain)
  } else {
    @pass_over(@next, size, options, plain)
    @pass_over(0, found else @next, options, plain)
  }

  @next = try found + 1
  found
}

// Finds the first slot from `next` on that's wanted, going round to the top if need be.
fn go_round(next: Size, size: Size, is_wanted: fn(Int) -> Bool) -> Int? {
  for slot in next..size {
    if is_wanted(slot) { return slot }
  }

  for slot in 0..next {
    if is_wanted(slot) { return slot }
  }

  none
}

fn Cursor.pass_over(edit self, from: Int, to: Int, options: Options, plain: ProofOnly<Chooser>) {
  proved require options.match_up_with(plain)
  claim @next == old @next and @line == plain.joined(old @line, from, to)
  claim @has_noted_joins(old self, options.now)

  for slot in from..to {
    invariant @next == old @next and @line == plain.joined(old @line, from, slot)
    invariant @has_noted_joins(old self, options.now)

    if options.is_allowed(slot) and not @line.has(slot) {
      @line.push(slot)
      @join_times[slot].push(options.now)
    }
  }
}
