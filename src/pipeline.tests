import random
import system { FakeDisk, FakeStdin }
import ./comparing { expect_plain_answer, random_trace_text }

with Fs, Disk, FileInfo, FileControl = FakeDisk.new()

// Reads the text as a file or as a stream. The cores take their turns in a different order each
// time.
fn read_text(text: [u8], is_stream: Bool, tuning: Tuning) -> Trace fails BadLine {
  Fs.files["trace"] = copy text
  with Stdin = FakeStdin.new(text) {
    simulate(
      only: [],
      () => read(if is_stream { none } else { "trace" }, tuning),
    ) catch unreadable {
      :bad_line(bad) = unreadable else panic("no fault was simulated")
      fail bad
    }
  }
}

test "several cores read a trace as the plain version does" (seed: u64, is_stream: Bool) {
  var rng = random.new(seed)
  text = random_trace_text(edit rng, 5 * rng.below(2))
  tuning = Tuning {
    seed,
    most_cores: 1 + rng.below(4),
    piece_size: 20 + rng.below(1000),
    slack: rng.below(40),
    lookahead: 1 + rng.below(6),
  }

  expect_plain_answer(text, () => read_text(text, is_stream, tuning))
}

test "no cut loses or repeats a line, however long, and a byte-order mark is dropped" {
  set_time_limit(120s)
  ending = each("", "\n", "\ndrop 2")
  text = "alloc 1 5\n\n\npoint a\npoint {"b".repeat(600)}\ndrop 1\npoint c{ending}"
  tuning = Tuning { seed: 1, piece_size: each(3, 4, 9, 10, 11, 12, 13, 300, 641, 642, 643, 1000) }
  expect_plain_answer(text, () => read_text("\u{feff}{text}", each(false, true), tuning))
}

test "a file that gets shorter isn't taken for a whole trace" {
  Fs.files["trace"] = copy "point a\n".repeat(100).bytes
  (some(file), _) = input.open("trace", 80) else panic("it's a regular file")
  io.open_to_write("trace").resize(400)
  var buffer = List<u8>()
  expect file.read(5, edit buffer) fails io.Error { reason: :busy, .. }
}

test "the first mistake is the one that's reported, though a later piece's is found sooner" {
  (first, second) = each(("drop 9", "free 9"), ("free 9", "drop 9"))
  text = "point a\npoint b\n{first}\npoint c\npoint d\n{second}\n"
  tuning = Tuning { seed: 1, most_cores: 3, piece_size: 12 }
  expect_plain_answer(text, () => read_text(text, each(false, true), tuning))
}

test "a read that fails is reported, and no piece is skipped" {
  Fs.files["trace"] = copy "point a\n".repeat(6).bytes
  tuning = Tuning { seed: 1, most_cores: 2, piece_size: 16 }
  recorded = simulate(() => read("trace", tuning)) catch unreadable {
    expect unreadable is :failed(_)
    return
  }

  expect recorded.run.point_count() == 6
}
