// Presses generated keys on generated traces, and compares the table, the details and the box with
// the slow model. What's expected comes from the requests and the keys alone, never from the
// program's state.
import random
import /test/keys { down, enter, left, space, up }
import ./testing/model { Draws, Request, Requests }
import ./testing/screens { Screen, screen_after }

table Key         | code: Str {
  down            | down
  up              | up
  open            | enter
  back            | left
  mark            | space
  mark_everywhere | "a"
  clear           | "c"
  sort            | "s"
  short_wait      | "w0.004{enter}"
  long_wait       | "w0.015{enter}"
  no_wait         | "w{enter}"
}

// `members` are positions in the list of requests.
data Group { name: Text, members: List<Size> }

// `path` has the watch, and then each row that she has opened.
type Expected {
  draws: [Draws; 3],
  requests: List<Request>,
  shares: List<Int>,
  total: Int,
  path: List<Group>,
  rows: List<Group> = [],
  cursor: Int = 0,
  order: Text = "share",
  wait: Int = 0,
  marked: List<Size> = [],
}

const watch_level = 1
const component_level = 2
const app_level = 3
const task_level = 4

fn Expected.new(draws: [Draws; 3], requests: [Request]) -> Expected {
  var expected = Expected {
    draws,
    requests,
    shares: model.shares(draws, requests),
    total: model.watch_energy(draws, requests, _ => true),
    path: [Group { name: "Watch", members: model.in_time_order(requests) }],
  }

  expected.list_rows()
  expected
}

fn Expected.share(self, members: [Size]) -> Int { members.sum(at => @shares[at]) }

fn Expected.saving(self, members: [Size]) -> Int {
  @total - model.watch_energy(@draws, @requests, at => not members.has(at))
}

fn Expected.gain(self, members: [Size]) -> Int { model.gain(@draws, @requests, members, @wait) }

fn Expected.inside(self) -> [Size] { @path[@path.size - 1].members }

fn Expected.name_of(self, at: Size) -> Text {
  request = @requests[at]
  if @path.size == component_level { return "app {request.app}" }
  if @path.size == app_level { return "task {request.task}" }
  "{@clock(request.start)} {request.length} ms"
}

fn Expected.clock(self, ms: Int) -> Text {
  began = @requests[@path[0].members[0]].start
  "0:00:00.{(ms - began).zero_pad(3)}"
}

fn Expected.list_rows(edit self) {
  var rows = List<Group>()
  if @path.size == watch_level {
    for component, name in model.component_names {
      rows.push(Group {
        name,
        members: @inside().filter(at => @requests[at].component == component),
      })
    }
  } else if @path.size == task_level {
    rows = @inside().map(at => Group { name: @name_of(at), members: [at] })
  } else {
    rows = @inside().group_by(at => @name_of(at)).map((name, members) => Group { name, members })
  }

  if @path.size != task_level { rows.sort_by(row => row.name[..]) }
  if @order == "share" { rows.sort_by(row => -@share(row.members)) }
  if @order == "saving" { rows.sort_by(row => -@saving(row.members)) }
  if @order == "gain" { rows.sort_by(row => -@gain(row.members)) }
  @rows = rows
  @cursor = 0
}

// The requests of the app or the task at the cursor, on all components.
fn Expected.everywhere(self) -> List<Size>? {
  if @path.size == watch_level or @path.size == task_level { return none }
  sample = @requests[@rows[@cursor].members[0]]
  @path[0].members.filter(at => {
    @requests[at].app == sample.app
      and (@path.size == component_level or @requests[at].task == sample.task)
  })
}

fn Expected.toggle(edit self, members: [Size]) {
  were_all_marked = members.all(at => @marked.has(at))
  @marked.retain(at => not members.has(at))
  if not were_all_marked { @marked.extend(members) }
}

fn Expected.list_rows_around(edit self, row: Group) {
  @list_rows()
  @cursor = @rows.find(row) else panic("it's one of the rows")
}

fn Expected.press(edit self, key: Key) {
  row = @rows[@cursor]
  match key {
    :down => @cursor = min(@cursor + 1, @rows.size - 1)
    :up => @cursor = max(@cursor - 1, 0)
    :open => if @path.size < task_level and row.members.size > 0 {
      @path.push(row)
      @list_rows()
    }
    :back => if @path.size > watch_level {
      was_open = @path.remove(@path.size - 1)
      @list_rows_around(was_open)
    }
    :mark => @toggle(row.members)
    :mark_everywhere => @toggle(@everywhere() else row.members)
    :clear => @marked.clear()
    :sort => {
      orders = ["share", "saving", "gain", "name"].filter(each => each != "gain" or @wait > 0)
      @order = orders[(1 + (orders.find(@order) else panic("it's an order"))) % orders.size]
      @list_rows_around(row)
    }
    :short_wait | :long_wait | :no_wait => {
      @wait = if key is :short_wait { 4 } else if key is :long_wait { 15 } else { 0 }
      if @wait == 0 and @order == "gain" { @order = "saving" }
      @list_rows_around(row)
    }
  }
}

fn percent(part: Int, whole: Int) -> Text {
  if part == 0 { return "0%" }
  var tenths = part * 1000 / whole
  twice_the_rest = 2 * (part * 1000 % whole)
  if twice_the_rest > whole or (twice_the_rest == whole and tenths % 2 == 1) { tenths += 1 }
  if tenths == 0 { "<0.1%" } else { "{tenths / 10}.{tenths % 10}%" }
}

fn Expected.amount(self, share: Int) -> Text { "{share.with_commas()} {percent(share, @total)}" }

fn Expected.figures(self, members: [Size]) -> Text {
  gain = if @wait > 0 { " {@gain(members).with_commas()}" } else { "" }
  "{members.size} {@amount(@share(members))} {@saving(members).with_commas()}{gain}"
}

fn Expected.row_lines(self) -> List<Text> {
  @rows.map(row => {
    count = row.members.count(at => @marked.has(at))
    sign = if count == 0 { "" } else if count < row.members.size { "◐ " } else { "● " }
    "{sign}{row.name} {@figures(row.members)}"
  })
}

fn Expected.sum_lines(self) -> List<Text> {
  others = @path[0].members.filter(at => not @inside().has(at))
  [
    "These rows together {@figures(@inside())}",
    "+ Other wakeups {@amount(@share(others))}",
    "+ Idle drain {@amount(model.watch_energy(@draws, @requests, _ => false))}",
    "= Total {@amount(@total)}",
    if @marked.is_empty() {
      "Nothing is marked"
    } else {
      "● Marked: saves {percent(@saving(@marked), @total)} {@figures(@marked)}"
    },
  ]
}

fn Expected.verdict(self) -> Text {
  members = @rows[@cursor].members
  (share, saving) = (@share(members), @saving(members))
  if members.is_empty() { return "Nothing woke it." }
  if saving == 0 { return "Removing this row saves nothing" }
  of_share = if saving == share { "all" } else { percent(saving, share) }
  "Removing this row saves {percent(saving, @total)} of the total, which is {of_share} of its share."
}

fn Expected.is_awake(self, at: Size, ms: Int) -> Bool {
  request = @requests[at]
  0 <= ms - request.start < request.length + @draws[request.component].linger_ms
}

// Names each task that keeps the component awake in some millisecond that this request does.
fn Expected.overlaps(self, own: Size) -> List<Text> {
  awake_ms = List.filled_by(model.long_enough, ms => ms).filter(ms => @is_awake(own, ms))
  var names = List<Text>()
  for at in @path[component_level - 1].members {
    if at != own and awake_ms.any(ms => @is_awake(at, ms)) {
      names.push_unique("app {@requests[at].app} › task {@requests[at].task}")
    }
  }

  names
}

fn tasks(count: Int) -> Text {
  if count == 1 { "1 task" } else { "{count} tasks" }
}

// The column of gains takes 13 more, which leaves room for the counts and the bars.
fn Expected.columns(self) -> Int {
  if @wait > 0 { 93 } else { 80 }
}

fn Expected.overlaps_in_details(self, own: Size) -> Text {
  (opening, names) = ("Line {own + 2}. Overlaps", @overlaps(own))
  if names.is_empty() { return "{opening} nothing." }
  whole = "{opening} {names.join(", ")}."
  if whole.char_count() <= @columns() { whole } else { "{opening} {tasks(names.size)}: press i." }
}

// The requests at the cursor that move, in order of time, each with its new start.
fn Expected.moves(self) -> List<(Size, Int)> {
  members = @rows[@cursor].members
  starts = model.starts_after_waiting(@requests, members, @wait)
  members.filter(at => starts[at] != @requests[at].start).map(at => (at, starts[at]))
}

fn Expected.moves_in_details(self) -> Text {
  delays = @moves().map(((at, start)) => start - @requests[at].start)
  longest = (delays.max() else return "Waiting moves nothing.").zero_pad(3).trim_suffix("0")
  "Waiting moves {delays.size} of {@rows[@cursor].members.size}, by 0.{longest} s at most."
}

fn Expected.moves_in_box(self) -> List<Text> {
  @moves().map(((at, start)) => {
    "Line {at + 2} moves from {@clock(@requests[at].start)} to {@clock(start)}."
  })
}

fn Expected.box_lines(self) -> List<Text> {
  row = @rows[@cursor]
  var lines = List<Text>()
  for level, group in (@path[1..] + [row]).first_items(3) {
    lines.push("{["Component", "App", "Task"][level]}: {group.name}")
  }

  if @path.size != task_level { return lines }
  (opening, names) = ("Line {row.members[0] + 2}. Overlaps", @overlaps(row.members[0]))
  lines.push(if names.is_empty() { "{opening} nothing." } else { "{opening} {tasks(names.size)}:" })
  lines + names.map(name => "• {name}")
}

// A bar's length is rounded up to a whole cell, and its solid part to the nearest.
fn Expected.check_bars(self, lines: [Text]) {
  lengths = lines.map(each => each.count("■") + each.count("□"))
  longest = lengths.max() else 0
  largest_share = @rows.map(row => @share(row.members)).max() else 0
  expect (longest == 0) == (largest_share == 0)
  for at, row in @rows {
    (share, saving) = (@share(row.members), @saving(row.members))
    expect lengths[at] == if share == 0 { 0 } else { (share * longest).ceil_div(largest_share) }
    expect 2 * (lines[at].count("■") * share - lengths[at] * saving).abs() <= share
  }
}

fn Expected.check(self, screen: Screen) {
  @check_bars(screen.text().lines()[2..2 + @rows.size].map(each => Text(each)))
  lines = screen.lines().filter(each => not each.replace("─", "").is_empty())
  wait = if @wait > 0 { " wait 0.{@wait.zero_pad(3)} s" } else { "" }
  expect lines[0].starts_with("{@path.map(group => group.name).join(" › ")}{wait} trace of")
  below_heading = @row_lines() + @sum_lines()
  expect lines[2..2 + below_heading.size] == below_heading
  expect lines[2 + below_heading.size].starts_with(@verdict())
  if @everywhere() is some(members) {
    (share, saving) = (@share(members).with_commas(), @saving(members).with_commas())
    expect lines[3 + below_heading.size]
      == "On all components: share {share} nJ, saving {saving} nJ."
  } else if @path.size == task_level {
    expect lines[3 + below_heading.size] == @overlaps_in_details(@rows[@cursor].members[0])
  }

  expect lines.filter(each => each.starts_with("Waiting"))
    == if @wait > 0 { [@moves_in_details()] } else { [] }
}

fn check_screens(draws: [Draws; 3], requests: [Request], keys: [Key]) {
  var screen = screen_after("", model.trace_of(draws, requests), (80, 32))
  var expected = Expected.new(draws, requests)
  expected.check(screen)
  for key in keys {
    expected.press(key)
    screen.queue("{key.code}i")
    screen.resize((expected.columns(), 32))
    expect screen.box() == expected.box_lines() + expected.moves_in_box()

    screen.press("i")
    expected.check(screen)
  }
}

type Keys = List<Key> where it.size <= 16

test "the figures on the screen are the model's" (
  draws: [Draws; 3],
  requests: Requests,
  keys: Keys,
) {
  check_screens(draws, requests, keys)
}

test "the figures are the model's while a wait is set" (
  draws: [Draws; 3],
  requests: Requests,
  keys: Keys,
) {
  crowded = requests.map(request => Request { ..request, component: request.component / 2 })
  check_screens(draws, crowded, [Key.long_wait, :open, :mark, :sort, :sort] + keys)
}

test "the details of each wakeup of a task are the model's" (
  draws: [Draws; 3],
  requests: Requests,
) {
  crowded = requests.map(request => Request { ..request, component: 0, app: 0 })
  check_screens(draws, crowded, List.filled(3, Key.open) + List.filled(6, Key.down))
}

test "the figures are the model's on a crowded trace, at every level" {
  var rng = random.new(each(1, 2, 3))
  draws = [
    Draws { idle: 7, lingering_extra: 101, active_extra: 251, linger_ms: 20 },
    Draws { idle: 3, lingering_extra: 0, active_extra: 97, linger_ms: 0 },
    Draws { idle: 0, lingering_extra: 1, active_extra: 2, linger_ms: 3 },
  ]

  requests = List.filled_by(90, _ => Request {
    start: rng.below(41),
    length: 1 + rng.below(6),
    component: rng.below(3),
    app: rng.below(3),
    task: rng.below(3),
  })

  var keys = List<Key>()
  for _ in 0..12 {
    keys.push(:open)
    for _ in 0..4 { keys.push(Key.all[rng.below(Key.all.size)]) }
  }

  check_screens(draws, requests, keys)
}
