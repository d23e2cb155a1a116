// Reads a trace on several cores.
//
// Each piece goes through three stages. Any core can scan it. The ledger and then the graph have to
// take the pieces in order, so each stays on one core, which scans when it has nothing else to do.
import cores
import io
import tasks
import ./input { Seekable, Stream }
import ./lifetimes { Changes, Graph }
import ./lines { BadLine }
import ./pieces { Piece }
import ./scanner { Scanner }
import ./traces { Ledger, Trace }

// None of these changes the answer.
pub data Tuning {
  seed: u64,
  most_cores: Int = 8,  // Any more would only wait for the stages that go in order.
  piece_size: Int = pieces.max_size,
  slack: Int = 400_000,  // the least that the graph grows between prunings
  lookahead: Int = 160,  // the most pieces that are begun and not yet in the graph
}

pub type Unreadable = bad_line(BadLine) | failed(io.Error)

// With no path, it reads standard input.
pub fn read(path: Path?, tuning: Tuning) -> Trace fails Unreadable {
  (seekable, opened_stream) = input.open(path, tuning.piece_size) catch e { fail :failed(e) }
  var stream = take opened_stream
  piece_count = seekable?.piece_count()
  is_long_stream = edit stream is some(unread) and unread.is_long()
  wanted = if is_long_stream { tuning.most_cores } else { piece_count else 1 }
  core_count = min(wanted, min(tuning.most_cores, cores.count()))

  with Board = Jobs { stream, piece_count, lookahead: tuning.lookahead } {
    cores.each(core_count, core => {
      roles = Roles { has_ledger: core == 0, has_graph: core == core_count - 1 }
      work(core, roles, seekable, tuning)
    })

    (ledger, graph) = Board.results()
    ledger.finish(graph)
  }
}

data Roles { has_ledger: Bool, has_graph: Bool }

// A piece's text is only needed again to explain a mistake, and is only kept if it can't be read
// again.
data Scanned { number: Int, scanner: Int, text: List<u8>, scan_result: ScanResult }

type ScanResult = piece(Piece) | mistake | failed(io.Error)

type Job =
  | read_file(number: Int)
  | read_stream(number: Int, Stream)
  | enter(Scanned)
  | add_to_graph(Changes)
  | stop

fn work(core: Int, roles: Roles, seekable: Seekable?, tuning: Tuning) fails Unreadable {
  var scanner = Scanner(tuning.seed), buffer = List<u8>()
  var ledger = Ledger(tuning.seed), graph = Graph(tuning.slack)

  // The wait only ends without a job if another core has failed.
  while board_changed.wait_for_item(() => Board.next_job(roles)) is :ok(job) {
    match take job {
      :read_file(number) => {
        file = seekable else panic("only a file's pieces are read by number")
        scan_result = {
          (start, end) = file.read(number, edit buffer)
          scan(edit scanner, buffer[start..end])
        } catch e {
          :failed(e)
        }

        Board.add_scanned(Scanned { number, scanner: core, text: [], scan_result })
      }
      :read_stream(number, stream) => read_stream(number, stream, core, edit scanner)
      :enter(scanned) => Board.add_entered(enter(scanned, edit ledger, seekable))
      :add_to_graph(changes) => graph.add(changes)
      :stop => {
        if roles.has_ledger { Board.leave_ledger(ledger) }
        if roles.has_graph { Board.leave_graph(graph) }
        return
      }
    }
  }
}

fn read_stream(number: Int, take stream: Stream, core: Int, edit scanner: Scanner) {
  var held = stream
  next = held.next() catch e {
    return Board.add_scanned(Scanned { number, scanner: core, text: [], scan_result: :failed(e) })
  }

  some(text) = take next else return Board.end_stream(number)
  Board.return_stream(held)
  scan_result = scan(edit scanner, text)
  Board.add_scanned(Scanned { number, scanner: core, text, scan_result })
}

fn scan(edit scanner: Scanner, text: [u8]) -> ScanResult {
  :piece(scanner.scan(text) catch _ { return :mistake })
}

fn enter(take scanned: Scanned, edit ledger: Ledger, seekable: Seekable?) -> Changes
    fails Unreadable {
  Scanned { number, scanner, text, scan_result } = take scanned
  match take scan_result {
    :piece(piece) => if ledger.add(piece, scanner) is some(changes) { return changes }
    :mistake => {}
    :failed(e) => fail :failed(e)
  }

  file = seekable
    else fail :bad_line(ledger.first_mistake(text) else panic("a refused piece has a mistake"))
  var buffer = List<u8>()
  (start, end) = file.read(number, edit buffer) catch e { fail :failed(e) }
  fail :bad_line(ledger.first_mistake(buffer[start..end]) else fail :failed(file.changed()))
}

const board_changed = tasks.Notify.new()

locked port Board = Jobs {
  next_job,
  return_stream,
  end_stream,
  add_scanned,
  add_entered,
  leave_ledger,
  leave_graph,
  results,
}

// The pieces that are between stages. The counts are of those that have been handed out.
type Jobs {
  stream: Stream?,    // none while a core is reading from it
  piece_count: Int?,  // none until a stream has ended
  lookahead: Int,
  read_count: Int = 0,
  scanned: Map<Int, Scanned> = Map(),
  ledger_count: Int = 0,
  entered: Deque<Changes> = Deque(),
  graph_count: Int = 0,
  ledger: Ledger? = none,
  graph: Graph? = none,
}
  claim every number, waiting in @scanned { waiting.number == number }

// Returns none if the core has to wait.
fn Jobs.next_job(edit self, roles: Roles) -> Job? {
  // However the cores take turns, pieces are handed out once each, and in order, for each stage.
  // Only the core that has the ledger, or the graph, is given work for it.
  claim match result {
    some(:read_file(next)) | some(:read_stream(next, _)) =>
      next == old @read_count and @read_count == next + 1
    else => @read_count == old @read_count
  }

  claim if result is some(:enter(next)) {
    roles.has_ledger and next.number == old @ledger_count and @ledger_count == next.number + 1
  } else {
    @ledger_count == old @ledger_count
  }

  claim if result is some(:add_to_graph(next)) {
    roles.has_graph
      and (old @entered).items() == [next] + @entered.items()
      and @graph_count == old @graph_count + 1
  } else {
    @entered.items() == (old @entered).items() and @graph_count == old @graph_count
  }

  // No core stops while its stage still has a piece to come.
  claim if result is some(:stop) {
    @piece_count == @read_count
      and (not roles.has_ledger or @ledger_count >= @read_count)
      and (not roles.has_graph or @graph_count >= @read_count)
  }

  if roles.has_graph and @entered.pop_front() is some(entered) {
    if @read_count - @graph_count == @lookahead { board_changed.wake_all() }
    @graph_count += 1
    return :add_to_graph(entered)
  }

  if roles.has_ledger and @scanned.swap_remove(@ledger_count) is some(scanned) {
    @ledger_count += 1
    return :enter(scanned)
  }

  if @piece_count == @read_count {
    is_needed = (roles.has_ledger and @ledger_count < @read_count)
      or (roles.has_graph and @graph_count < @read_count)
    return if is_needed { none } else { :stop }
  }

  if @read_count - @graph_count == @lookahead { return none }
  number = @read_count
  job: Job = if @piece_count is none {
    :read_stream(number, try @stream.take())
  } else {
    :read_file(number)
  }

  @read_count += 1
  job
}

fn Jobs.return_stream(edit self, take stream: Stream) {
  @stream = stream
  board_changed.wake_all()
}

// The last read found no piece.
fn Jobs.end_stream(edit self, piece_count: Int) {
  @piece_count = piece_count
  @read_count = piece_count
  board_changed.wake_all()
}

fn Jobs.add_scanned(edit self, take scanned: Scanned) {
  number = scanned.number
  @scanned.put(number, scanned)
  if number == @ledger_count { board_changed.wake_all() }
}

fn Jobs.add_entered(edit self, take entered: Changes) {
  claim @entered.items() == (old @entered).items() + [entered]

  @entered.push_back(entered)
  if @entered.size == 1 { board_changed.wake_all() }
}

fn Jobs.leave_ledger(edit self, take ledger: Ledger) { @ledger = ledger }

fn Jobs.leave_graph(edit self, take graph: Graph) { @graph = graph }

fn Jobs.results(edit self) -> (Ledger, Graph) {
  (
    @ledger.take() else panic("every core has stopped"),
    @graph.take() else panic("every core has stopped"),
  )
}
