// The input that isn't durably stored yet. Bytes leave it only by being confirmed.

// Whole lines that are stored together, and where they begin in the run's stream. The bytes are
// shared with the backlog, so that intake can go on while they're being written.
pub data Batch { start: Size, bytes: Frozen<List<u8>> }

pub type Backlog {
  pub readonly allowance: Size,
  pub readonly confirmed_bytes: Size = 0,
  pub readonly confirmed_lines: Size = 0,
  pub readonly in_flight: Frozen<List<u8>> = Frozen.of([]),  // the batch that's being stored
  pub readonly waiting: List<u8> = [],                       // what has arrived since
  pub readonly whole_bytes: Size = 0,                        // how much of `waiting` is whole lines
  pub readonly received: ProofOnly<List<u8>> = proof_only([]),
}
  claim @in_flight.size + @waiting.size <= @allowance

  // Whatever was received and isn't confirmed is still here, in order.
  claim @confirmed_bytes <= @received.size
  claim @received[@confirmed_bytes..] == @in_flight.value + @waiting
  claim @whole_bytes <= @waiting.size
  claim @whole_bytes == 0 or @waiting[@whole_bytes - 1] == '\n'

pub fn Backlog.new(allowance: Size) -> Backlog { Backlog { allowance } }

// How many more bytes may be taken in. Intake pauses while this is 0.
pub fn Backlog.room(self) -> Int { @allowance - @in_flight.size - @waiting.size }

pub fn Backlog.add(edit self, bytes: [u8]) {
  proved require bytes.size <= @room()
  claim @received == old @received + bytes
  claim @confirmed_bytes == old @confirmed_bytes and @allowance == old @allowance

  if bytes.find_last('\n') is some(at) { @whole_bytes = @waiting.size + at + 1 }
  @waiting.extend(bytes)
  @received = proof_only(@received + bytes)
}

// Returns the oldest unconfirmed lines. Until they're confirmed, it returns the same ones.
pub fn Backlog.next_batch(edit self) -> Batch {
  claim result.start == @confirmed_bytes and result.bytes.value == @in_flight.value
  claim if old @in_flight.size > 0 { @in_flight.value == old @in_flight.value }
  claim if old @in_flight.size == 0 { @in_flight.size == old @whole_bytes }
  claim @received == old @received and @confirmed_bytes == old @confirmed_bytes

  if @in_flight.is_empty() {
    unfinished_line = @waiting.split_off(@whole_bytes)
    @in_flight = Frozen.of(replace(edit @waiting, unfinished_line))
    @whole_bytes = 0
  }

  Batch { start: @confirmed_bytes, bytes: @in_flight }
}

// Lets go of the batch, which has to be durable by now.
pub fn Backlog.confirm(edit self) {
  claim @confirmed_bytes == old @confirmed_bytes + old @in_flight.size
  claim @confirmed_lines == old @confirmed_lines + (old @in_flight).count(byte => byte == '\n')
  claim @received == old @received

  @confirmed_bytes += @in_flight.size
  @confirmed_lines += @in_flight.count(byte => byte == '\n')
  @in_flight = Frozen.of([])
}
