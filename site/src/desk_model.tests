// Random play, compared after each step with a plain model of the whole desk: moves and take-backs,
// the key, best passes, reloads, two tabs and the keyboard. The model is written apart from Sitting
// and Papers, and has to stay so, or one slip would change both.
import random
import test_tabs { BrowserTab, css, wait }
import ./exams/syllabus
import ./player {
  answers, called_partly_copied, called_the_key, no_grade_warning, notice, open_slowly, play,
  says_no_grade, verdict,
}
import ./rules/colony { Colony, Move }
import ./rules/line { all_hold_words }
import ./rules/samples
import ./rules/sitting { Sitting }
import ./rules/transcript

with test_tabs

const spelling = syllabus.exams[0]

// A plain model of the Spelling exam, which remembers who made each move.
data Entry { move: Move, is_keys: Bool }

data Model {
  timeline: List<Entry> = [],
  tick: Int = 0,
  is_key_up: Bool = false,
  best: List<Move>? = none,
  // The player's own timeline and tick, while something else is on the desk.
  set_aside: (List<Entry>, Int)? = none,
  // The timeline and tick that another tab has saved, until this one replaces them.
  saved_elsewhere: (List<Entry>, Int)? = none,
}

fn Model.page(self) -> List<Entry> { @timeline[..@tick].list() }

fn Model.colony(self) -> Colony {
  var colony = spelling.puzzle.start
  for entry in @page() { colony = colony.after(entry.move) }
  colony
}

fn Model.has_passed(self) -> Bool { all_hold_words(spelling.puzzle.lines, @colony()) }
fn Model.is_over(self) -> Bool { @has_passed() or @tick == spelling.puzzle.deadline }
fn Model.has_key_sugar(self) -> Bool { @page().any(entry => entry.is_keys and entry.move != :wait) }

fn Model.is_on_keys_path(self) -> Bool {
  @page().map(entry => entry.move) == spelling.key[..min(@tick, spelling.key.size)]
}

fn Model.play_by_hand(edit self, move: Move) {
  if not @colony().allows(move) { return }
  if @is_key_up and not @has_key_sugar() {
    @is_key_up = false
    @timeline.truncate(@tick)
  }

  if not @has_key_sugar() {
    @set_aside = none
    @saved_elsewhere = none
  }

  if @timeline.get(@tick)?.move == move {
    @timeline[@tick].is_keys = false
  } else {
    @timeline = @page() + [Entry { move, is_keys: false }]
  }

  @tick += 1
  is_quickest = @best is none or @tick < (@best else []).size
  if @has_passed() and not @has_key_sugar() and is_quickest {
    @best = @page().map(entry => entry.move)
  }
}

// No page of Spelling passes once an ant is free, since its word needs all three.
fn Model.take_back(edit self, ant: Int) {
  if not @has_key_sugar() {
    @is_key_up = false
    @set_aside = none
    @saved_elsewhere = none
  }

  is_key_up = @is_key_up
  for edit entry in @timeline {
    if entry.move == :sugar(ant) or (entry.is_keys and not is_key_up) {
      entry = Entry { move: :wait, is_keys: false }
    }
  }
}

fn Model.drag_to(edit self, tick: Int) {
  @tick = min(@tick, tick)
  while @tick < tick and not @is_over() {
    if @tick == @timeline.size { @timeline.push(Entry { move: :wait, is_keys: false }) }
    @tick += 1
  }
}

fn Model.run_a_tick(edit self) { @drag_to(@tick + 1) }

fn Model.my_paper(self) -> Model {
  (timeline, tick) = @set_aside else (@timeline, @tick)
  Model { timeline, tick, best: @best, saved_elsewhere: @saved_elsewhere }
}

fn Model.saved_paper(self) -> Model {
  (timeline, tick) = @saved_elsewhere else (@set_aside else (@timeline, @tick))
  Model { timeline, tick, best: @best }
}

fn Model.is_in_progress(self) -> Bool {
  @timeline.any(entry => entry.move != :wait)
    and not Model { ..self, tick: @timeline.size }.has_passed()
}

// The clock has run its first tick by the time that it can be stopped.
fn Model.watch(edit self, moves: [Move], is_keys: Bool) {
  mine = @my_paper()
  timeline = moves.map(move => Entry { move, is_keys })
  self = Model {
    ..mine,
    timeline,
    tick: 1,
    is_key_up: is_keys,
    set_aside: (mine.timeline, mine.tick),
  }
}

fn Model.start_over(edit self) {
  if @is_key_up { self = @my_paper() }
  @tick = 0
}

type Step =
  | start_key
  | wait
  | sugar(Int)
  | take_back(Int)
  | drag(Int)
  | run_a_tick
  | start_over
  | finish(Bool)
  | back_to_my_paper
  | start_best
  | reload
  | leave_and_return
  | clean_sheet

// Each round goes to some tick, does a few things there, and then tries to pass.
fn drawn_steps(seed: u64) -> List<Step> {
  var dice = random.new(seed), steps: List<Step> = [:start_key]
  for _ in 0..3 {
    steps.push(:drag(dice.below(10)))
    for _ in 0..dice.below(4) {
      ant = dice.below(3)
      tick = dice.below(10)
      choices: List<Step> = [:start_key, :wait, :sugar(ant), :drag(tick), :run_a_tick, :start_over]
      steps.push(choices[dice.below(choices.size)])
    }

    steps.push(:finish(dice.below(2) == 0))
  }

  steps
}

fn take_step(tab: BrowserTab, edit model: Model, step: Step) {
  match step {
    :drag(tick) => {
      // This drag takes no press and no time, so the clicks on each side of it would be a double
      // one.
      if model.is_over() { wait(600ms) }
      tab.type("Tick", "{tick}")
      model.drag_to(tick)
    }
    :start_over => {
      if model.tick > 0 or model.is_key_up { tab.click("Back to the start") }
      model.start_over()
    }
    :back_to_my_paper => {
      if model.set_aside is not none { tab.click("Back to my paper") }
      model = model.my_paper()
    }
    :reload => {
      tab.reload()
      model = model.saved_paper()
    }
    :leave_and_return => {
      player.choose_exam(tab, 2)
      tab.back()
      model = model.saved_paper()
    }
    :start_best => {
      moves = copy model.best else return
      for label in ["Exams", "Watch my best", "Stop the clock"] { tab.click(label) }
      model.watch(moves, false)
    }
    :clean_sheet => if model.set_aside is none {
      for label in ["Clean sheet", "Empty it"] { tab.click(label) }
      model = Model { best: model.best }
    }
    _ if model.is_over() => {}
    :start_key => {
      for label in ["Answer key", "Watch it", "Stop the clock"] { tab.click(label) }
      model.watch(spelling.key, true)
    }
    :run_a_tick => {
      tab.click("Run the clock")
      model.run_a_tick()
      if not model.is_over() { tab.click("Stop the clock") }
    }
    :wait => play_by_hand(tab, edit model, :wait)
    :sugar(ant) => play_by_hand(tab, edit model, :sugar(ant))
    :take_back(ant) => if model.colony().ants[ant].is_pinned {
      player.take_back(tab, ant)
      model.take_back(ant)
    }

    // Random moves seldom pass, so this makes the rest of the key's moves, or of another solution.
    :finish(is_as_key) => {
      solution = if is_as_key { spelling.key } else { samples.moves(". . . 0 . . . 2 1") }
      for move in solution[min(model.tick, solution.size)..] {
        if not model.is_over() { play_by_hand(tab, edit model, move) }
      }
    }
  }
}

fn play_by_hand(tab: BrowserTab, edit model: Model, move: Move) {
  play(tab, if move is :sugar(ant) { "{ant}" } else { "." })
  model.play_by_hand(move)
}

fn expect_page_matches(tab: BrowserTab, model: Model) {
  expect tab.value("Tick") == "{model.tick}"
  expect tab.count(css(".lump")) == model.timeline.count(entry => entry.move != :wait)
  expect tab.is_visible("Next exam") == (model.has_passed() and not model.has_key_sugar())
  expect tab.stored(:local, "crawling-exam-report")
    == model.best.map(moves => `{"best":{"Spelling":` + "{moves.size}" + "}}")

  is_set_aside = model.set_aside is not none
  expect tab.is_visible("Back to my paper") == is_set_aside
  is_at_stake = (is_set_aside and model.my_paper().is_in_progress())
    or (model.saved_elsewhere is not none and model.saved_paper().is_in_progress())
  expect player.warns_of_replacing(tab) == (is_at_stake and not model.has_key_sugar())

  is_copied_pass = model.has_passed() and model.has_key_sugar()
  said = verdict(tab)
  expect (said == called_the_key) == (is_copied_pass and model.is_on_keys_path())
  expect (said == called_partly_copied) == (is_copied_pass and not model.is_on_keys_path())

  expect says_no_grade(tab) == (model.has_key_sugar() and not model.has_passed())
  advice = notice(tab) + tab.texts(no_grade_warning).join("")
  is_about_a_lump = advice.contains("is free again") or advice.contains("has its sugar already")
  expect advice.contains("begin your own")
    == (model.is_key_up and not model.has_key_sugar() and not is_about_a_lump)
  if says_no_grade(tab) {
    expect tab.has_text(no_grade_warning, "Go back to the start")
  }

  if advice.contains("Go back to the start") { expect model.has_key_sugar() }
  if advice.contains("This is the answer key") {
    expect model.is_key_up and model.is_on_keys_path()
  }
}

test "whatever was watched, a pass counts exactly when the player dropped every lump" {
  seed = each(0..24)
  tab = open_slowly("/?exam=1")
  var model = Model {}
  for step in drawn_steps(u64(seed)) {
    take_step(tab, edit model, step)
    expect_page_matches(tab, model)
  }
}

// What the browser has is read without a reload, which would take the key or the best off the desk.
fn expect_saved_matches(tab: BrowserTab, model: Model) {
  (paper, mine) = (saved(tab, "paper") else Sitting(spelling), model.saved_paper())
  expect paper.moves == mine.timeline.map(entry => entry.move) and paper.tick == mine.tick
  expect mine.timeline.all(entry => entry.move == :wait or not entry.is_keys)
  expect saved(tab, "best")?.moves == model.best
}

fn saved(tab: BrowserTab, kind: Str) -> Sitting? {
  transcript.restore(spelling, try tab.stored(:local, "crawling-exam-{kind}/Spelling"))
}

// Each round puts some page on the desk, goes to some tick, does a few things there, and may leave.
test "whatever is watched or reloaded, the browser has just my own paper and my best pass" {
  var dice = random.new(each(0..8)), model = Model {}
  tab = open_slowly("/?exam=1")
  var steps: List<Step> = [:drag(3), :sugar(0), :drag(7), :sugar(2), :drag(11), :sugar(1)]
  pages: List<Step> = [:start_key, :start_best, :start_best, :start_over, :clean_sheet]
  ways_out: List<Step> = [:reload, :leave_and_return, :back_to_my_paper, :start_over, :run_a_tick]
  for _ in 0..4 {
    moves: List<Step> = [:wait, :sugar(dice.below(3)), :run_a_tick, :finish(dice.chance(0.5))]
    steps += dice.sample(pages, 1) + [:drag(dice.below(11))] + dice.sample(moves, dice.below(3))
    steps += dice.sample(ways_out, 1)
  }

  for step in steps {
    take_step(tab, edit model, step)
    expect_page_matches(tab, model)
    expect_saved_matches(tab, model)
  }
}

// Each round takes lumps back from the key or the best, between moves that may be the key's own.
test "whichever lumps are taken back, the page and what's saved know whose the others are" {
  var dice = random.new(each(0..8)), model = Model {}
  tab = open_slowly("/?exam=1")
  var steps: List<Step> = [:finish(false), :start_over, :sugar(0)]
  pages: List<Step> = [:start_key, :start_key, :start_best]
  for _ in 0..2 {
    steps += dice.sample(pages, 1) + [:drag(4 + dice.below(4))]
    for ant in dice.sample([0, 1, 2], 3) {
      moves: List<Step> = [:wait, :sugar(1), :sugar(dice.below(3)), :drag(4 + dice.below(6))]
      steps += dice.sample(moves, dice.below(3)) + [:take_back(ant)]
    }

    steps += [:finish(true), :start_over]
  }

  for step in steps {
    take_step(tab, edit model, step)
    expect_page_matches(tab, model)
    expect_saved_matches(tab, model)
    expect answers(tab)
      == spelling.puzzle.lines.map(line => line.letters(model.colony()).utf8_lossy())
  }
}

// Each round does a few things in one tab, and the next goes to the other.
test "of two tabs with one exam, only a move or a clean sheet replaces what the other has saved" {
  set_time_limit(2m)
  var dice = random.new(each(0..8)), models = [Model {}, Model {}]
  tabs = [open_slowly("/?exam=1"), open_slowly("/?exam=1")]
  pages: List<Step> = [:start_key, :start_best, :back_to_my_paper, :start_over, :reload]
  for round in 0..5 {
    (here, there) = (round % 2, 1 - round % 2)
    replays: List<Step> = [:drag(dice.below(10)), :run_a_tick, :start_over]
    moves: List<Step> = [:wait, :sugar(dice.below(3)), :take_back(0), :finish(false), :clean_sheet]
    opening: List<Step> = if round == 0 { [:drag(3), :sugar(0)] } else { dice.sample(pages, 1) }
    for step in opening + dice.sample(replays, 1) + dice.sample(moves, dice.below(3)) {
      before = models[here].saved_paper()
      take_step(tabs[here], edit models[here], step)
      now = models[here].saved_paper()
      models[there].best = now.best
      if now != before { models[there].saved_elsewhere = (now.timeline, now.tick) }
      for i in 0..2 {
        expect_page_matches(tabs[i], models[i])
        expect_saved_matches(tabs[i], models[i])
      }
    }
  }
}

// The lumps are the player's, the key's, or the player's on top of the key's.
test "from any tick, the clock runs through every lump on the timeline, whoever dropped it" {
  (key_ticks, seed) = (each(0, 4, 8), each(0..2))
  var dice = random.new(key_ticks + seed), model = Model {}
  tab = open_slowly("/?exam=1")
  if key_ticks > 0 { take_step(tab, edit model, :start_key) }
  take_step(tab, edit model, :drag(key_ticks))
  for ant in dice.sample([0, 1, 2], 3) {
    take_step(tab, edit model, :drag(model.tick + dice.below(3)))
    take_step(tab, edit model, :sugar(ant))
  }

  lumps = tab.texts(css(".lump"))
  take_step(tab, edit model, :drag(dice.below(model.tick)))
  tab.click("Run the clock")
  wait(30s)
  model.drag_to(spelling.puzzle.deadline)
  expect lumps.size == 3 and tab.texts(css(".lump")) == lumps
  expect_page_matches(tab, model)
}

fn press_key(tab: BrowserTab, edit model: Model, key: Str, is_on_timeline: Bool) {
  tab.press(key)
  match key {
    "home" => model.start_over()
    "left" => model.drag_to(max(model.tick - 1, 0))
    "down" if is_on_timeline => model.drag_to(max(model.tick - 1, 0))
    "right" | "up" if is_on_timeline => model.drag_to(model.tick + 1)
    "end" if is_on_timeline => model.drag_to(spelling.puzzle.deadline)
    "right" if not model.is_over() => model.play_by_hand(:wait)
    "up" if not model.is_over() => {
      model.run_a_tick()
      tab.press("up")
    }
    else => {}
  }
}

// Each round puts a pass on the timeline, goes back to some tick, and presses keys from there.
test "each key does what its button does, but on the timeline the arrows drag it" {
  var dice = random.new(each(0..8)), model = Model {}
  tab = open_slowly("/?exam=1")
  keys = "left right right up down home end".words().list()
  for is_on_timeline in [true, false, true] {
    take_step(tab, edit model, :start_over)
    take_step(tab, edit model, if dice.chance(0.5) { :start_key } else { :finish(false) })
    take_step(tab, edit model, :drag(dice.below(9)))
    tab.focus(if is_on_timeline { "Tick" } else { "Words" })
    for _ in 0..6 {
      press_key(tab, edit model, keys[dice.below(keys.size)], is_on_timeline)
      expect_page_matches(tab, model)
      expect tab.is_focused("Tick") == is_on_timeline
    }
  }
}
