// The input that isn't durably stored yet. Bytes leave it only by being confirmed.
import ./carrying { is_line_start }

// Lines are cut into batches of about this size, so that after an outage a slow or nearly full disk
// can still take them a batch at a time.
const full_batch_size = 4 << 20

// Whole lines that are stored together, and where they begin in the run's stream. The bytes are
// shared with the backlog, so that intake can go on while they're being written.
pub data Batch { start: Size, bytes: Frozen<List<u8>> }

pub spec fn end_of(batch: Batch) -> Int { batch.start + batch.bytes.size }

// Whether the batch has the stream's bytes at its offset, and begins at the start of a line.
pub spec fn is_batch_of(batch: Batch, stream: [u8]) -> Bool {
  end_of(batch) <= stream.size
    and batch.bytes.value == stream[batch.start..end_of(batch)]
    and is_line_start(stream, batch.start)
}

pub type Backlog {
  pub readonly allowance: Size,
  pub readonly confirmed_bytes: Size = 0,
  pub readonly confirmed_lines: Size = 0,
  pub readonly batches: List<Batch> = [],  // oldest first
  pub readonly waiting: List<u8> = [],     // what has arrived since the last of them
  waiting_start: Size = 0,                 // where that begins in the stream
  pub readonly whole_bytes: Size = 0,      // how much of it is whole lines
  pub readonly received: ProofOnly<List<u8>> = proof_only([]),
}
  claim 0 <= @received.size - @confirmed_bytes <= @allowance

  // Whatever was received and isn't confirmed is still here, in order.
  claim @confirmed_bytes == (@batches.first()?.start else @waiting_start)
  claim every i, batch in @batches {
    end_of(batch) == (@batches.get(i + 1)?.start else @waiting_start)
  }

  claim @waiting_start <= @received.size and @received[@waiting_start..] == @waiting
  claim every batch in @batches {
    end_of(batch) <= @waiting_start and @received[batch.start..end_of(batch)] == batch.bytes.value
  }

  // Batches are cut only between lines, and no whole line is overlooked.
  claim is_line_start(@received, @waiting_start)
  claim every batch in @batches { is_line_start(@received, batch.start) }
  claim @whole_bytes <= @waiting.size and is_line_start(@waiting, @whole_bytes)
  claim every at in @whole_bytes..@waiting.size { @waiting[at] != '\n' }

  claim @confirmed_lines == @received[..@confirmed_bytes].count(byte => byte == '\n')

// Whether no newline has been received from this offset on.
pub spec fn Backlog.has_no_line_after(self, offset: Int) -> Bool {
  every at in max(offset, 0)..@received.size { @received[at] != '\n' }
}

pub spec fn Backlog.unconfirmed(self) -> [u8] { @received[@confirmed_bytes..] }

pub fn Backlog.new(allowance: Size) -> Backlog { Backlog { allowance } }

// How many more bytes may be taken in. Intake pauses while this is 0.
pub fn Backlog.room(self) -> Int {
  claim result == @allowance - (@received.size - @confirmed_bytes)

  @allowance - (@waiting_start + @waiting.size - @confirmed_bytes)
}

pub fn Backlog.is_empty(self) -> Bool { @room() == @allowance }

pub fn Backlog.has_lines(self) -> Bool { @whole_bytes > 0 or not @batches.is_empty() }

// How many whole lines are unconfirmed.
pub fn Backlog.held_lines(self) -> Int {
  claim result == @unconfirmed().count(byte => byte == '\n')
  claim if result == 0 { @has_no_line_after(@confirmed_bytes) }

  var lines = 0
  for index, batch in @batches {
    spec start = @batches.get(index)?.start else @waiting_start

    invariant lines == @received[@confirmed_bytes..start].count(byte => byte == '\n')

    lines += batch.bytes.count(byte => byte == '\n')
  }

  lines + @waiting.count(byte => byte == '\n')
}

// Whether a flush shouldn't wait for more. Half of the allowance is left for what arrives during
// it.
pub fn Backlog.is_pressing(self) -> Bool {
  not @batches.is_empty() or @waiting.size >= @allowance / 2
}

pub fn Backlog.add(edit self, bytes: [u8]) {
  proved require bytes.size <= @room()
  claim @received == old @received + bytes
  claim @confirmed_bytes == old @confirmed_bytes and @allowance == old @allowance

  if bytes.find_last('\n') is some(at) { @whole_bytes = @waiting.size + at + 1 }
  @waiting.extend(bytes)
  @received = proof_only(@received + bytes)
  if @whole_bytes >= full_batch_size { @cut_batch() }
}

// Returns the oldest unconfirmed lines, if any. Until they're confirmed, it returns the same ones.
pub fn Backlog.next_batch(edit self) -> Batch {
  claim @batches.first() == result and result.start == @confirmed_bytes
  claim is_batch_of(result, @received)
  claim if (old @batches).first() is some(oldest) { result == oldest }
  claim if (old @batches).is_empty() { result.bytes.size == old @whole_bytes }
  claim @received == old @received and @confirmed_bytes == old @confirmed_bytes

  if @batches.is_empty() { @cut_batch() }
  @batches[0]
}

// Whether there are no whole lines beyond the oldest batch.
pub fn Backlog.is_on_last_batch(self) -> Bool {
  claim if result {
    @batches.first() is some(oldest) and @has_no_line_after(end_of(oldest))
  }

  @batches.size == 1 and @whole_bytes == 0
}

// Lets go of the oldest batch, which has to be durable by now.
pub fn Backlog.confirm(edit self) {
  require not @batches.is_empty()
  spec oldest = (old @batches)[0].bytes
  claim @confirmed_bytes == old @confirmed_bytes + oldest.size
  claim @confirmed_lines == old @confirmed_lines + oldest.count(byte => byte == '\n')
  claim @received == old @received

  batch = @batches.remove(0)
  @confirmed_bytes += batch.bytes.size
  @confirmed_lines += batch.bytes.count(byte => byte == '\n')
}

// Makes two batches of the oldest, so that its first `size` bytes can be confirmed alone.
pub fn Backlog.split_oldest(edit self, size: Size) {
  require @batches.first() is some(oldest) and size <= oldest.bytes.size
  require size == 0 or @batches[0].bytes[size - 1] == '\n'
  claim @batches.first() is some(oldest) and oldest.bytes.size == size
  claim @received == old @received and @confirmed_bytes == old @confirmed_bytes

  Batch { start, bytes } = take @batches.remove(0)
  var rest = bytes.into_owned()
  front = take_front(edit rest, size)
  @batches.insert(0, Batch { start: start + size, bytes: Frozen.of(rest) })
  @batches.insert(0, Batch { start, bytes: Frozen.of(front) })
}

fn Backlog.cut_batch(edit self) {
  lines = take_front(edit @waiting, @whole_bytes)
  @batches.push(Batch { start: @waiting_start, bytes: Frozen.of(lines) })
  @waiting_start += @whole_bytes
  @whole_bytes = 0
}

// Either part may be nearly as large as the allowance, so it's the smaller one that's copied.
fn take_front(edit bytes: List<u8>, size: Size) -> List<u8> {
  if size < bytes.size / 2 {
    front = copy bytes[..size]
    bytes.remove_range(0, size)
    front
  } else {
    rest = bytes.split_off(size)
    replace(edit bytes, rest)
  }
}
