// A page of the list should cost about the same whatever families its senders are in. This times
// the pages of each shape of family against those of strangers, while two analysts read at once and
// reports about the same senders keep arriving. It compares medians, so a busy machine doesn't
// matter.
import tasks
import web
import ./built { Senders, client_for, deliver, share, start, stop }

const senders_per_shape = 4000
const page_size = 50
const pages_per_shape = senders_per_shape / page_size
const days = 2
const most_times_slower = 6

// The families take turns in the list. `middle` and `top` are the labels below and above the one
// that names a family.
data Shape { families: Int, middle: Text, top: Text }

// The first is that of strangers.
fn all_shapes() -> List<Shape> {
  var shapes: List<Shape> = [Shape { families: senders_per_shape, middle: "", top: "example" }]
  for families in [1, 20] {
    for middle in ["", "a.b."] {
      for top in ["example", "co.uk"] { shapes.push(Shape { families, middle, top }) }
    }
  }

  shapes
}

// The senders are numbered in the order of their names.
fn sender(shapes: [Shape], n: Int) -> Text {
  at = n / senders_per_shape
  Shape { families, middle, top } = shapes[at]
  "s{n.zero_pad(5)}.{middle}f{at}-{n % families}.{top}"
}

// Returns how long each page took. Before each, its first sender reports a further batch.
fn time_pages(reporter: web.Client, shapes: [Shape], reader: Int, now: Moment) -> List<Duration> {
  analyst = client_for("analyst")
  var cursor = ""
  List.filled_by(shapes.size * pages_per_shape, at => {
    first = sender(shapes, at * page_size)
    deliver(reporter, "further {reader} {at}", first, now, 10)
    began = Clock.monotonic()
    page = analyst.get_json<Senders>("/senders?cursor={cursor}")
    if page.items.size != page_size or page.items[0].sender != first { panic("a page is wrong") }
    cursor = page.next else ""
    Clock.monotonic() - began
  })
}

fn main() {
  server = start()
  (reporter, shapes, now) = (client_for("reporter"), all_shapes(), Clock.now())
  share("co.uk")
  _ = tasks.map_index(shapes.size * senders_per_shape * days, max_tasks: 128, i => {
    deliver(reporter, "{i}", sender(shapes, i / days), now - 24h * 5 * (i % days), 10)
  })

  for times in tasks.map_index(2, reader => time_pages(reporter, shapes, reader, now)) {
    medians = times.chunks(pages_per_shape).map(pages => pages.sorted()[pages.size / 2])
    for at, median in medians { Console.print("{shapes[at]}: {median} a page") }

    if medians.any(it => it > medians[0] * most_times_slower) {
      panic("a family's pages are much slower than strangers'")
    }
  }

  stop(server)
}
