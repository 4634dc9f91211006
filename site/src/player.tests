// What a player does, for the page tests.
import test_tabs { BoundingBox, BrowserTab, css, role, wait }
import ./rules/exam { Exam }

pub const canvas = css("canvas")

// This passes Spelling in 14 ticks, for a B.
pub const slow_pass = ". . . 0 . . . 2 . . . . . 1"

// A test's clock skips ahead as it waits, but the canvas is still drawn for every frame that it
// skips. So it's the frames that are slow here, to make the test quick: a tab has 60 a second
// otherwise. The running clock waits for a frame after each tick, so a test that times it asks for
// more than two.
pub fn open_slowly(address: Str, frames_a_second: Int = 2) -> BrowserTab {
  tab = test_tabs.open_blank_tab()
  visit_slowly(tab, address, frames_a_second: frames_a_second)
  tab
}

// The same, for a blank tab whose storage or device has been set up.
pub fn visit_slowly(tab: BrowserTab, address: Str, frames_a_second: Int = 2) {
  tab.visit(address)
  tab.set_frame_rate(frames_a_second)
}

// Where a square's center is on the canvas in Spelling, whose seven columns and four rows of 96
// units sit in the middle of 720 by 600.
pub fn spelling_point(tab: BrowserTab, column: Int, row: Int) -> (F64, F64) {
  scale = tab.bounding_box(canvas).width / 720.0
  ((72.0 + 96.0 * F64(column)) * scale, (156.0 + 96.0 * F64(row)) * scale)
}

pub fn point_at_square(tab: BrowserTab, column: Int, row: Int) {
  (x, y) = spelling_point(tab, column, row)
  tab.point_at(canvas, x, y)
}

// Lets the ants finish their steps first, as a player would.
pub fn click_square(tab: BrowserTab, column: Int, row: Int) {
  wait(1s)
  point_at_square(tab, column, row)
  tab.pointer_down()
  tab.pointer_up()
}

// Plays moves with the page's buttons. They're written as an exam's key is: a dot waits, and a
// number is sugar on that ant, counting from 0.
pub fn play(tab: BrowserTab, moves: Str) {
  for move in moves.words() {
    match move.to_int() {
      some(ant) => tab.click(css(".roster li:nth-child({ant + 1}) button"))
      none => tab.click("Wait a tick")
    }
  }
}

pub fn answers(tab: BrowserTab) -> List<Text> {
  tab.texts(css(".letters")).map(letters => letters.replace(" ", ""))
}

pub fn time_left(tab: BrowserTab) -> Text { tab.texts(role(:timer)).join("") }

// What the message line says.
pub fn notice(tab: BrowserTab) -> Text { tab.texts(css("main > [role=status]")).join("") }

pub fn title(tab: BrowserTab) -> Text { tab.texts(css(".questions h2")).join("") }

pub fn lumps(tab: BrowserTab) -> List<Text> { tab.texts(css(".lump")) }

pub fn rewound(tab: BrowserTab) -> List<Text> { tab.texts(css(".lump.rewound")) }

// The tick, and then what each line reads.
pub fn position(tab: BrowserTab) -> Text { "{tab.value("Tick")} {answers(tab).join(" ")}" }

// The heading of what the teacher says, or nothing if the exam isn't over.
pub fn verdict(tab: BrowserTab) -> Text { tab.texts(css(".verdict h3")).join("") }

pub const called_the_key = "That is my own answer key."
pub const called_partly_copied = "That was partly copied."

pub const no_grade_warning = css("main p", showing: "will earn no grade")

pub fn says_no_grade(tab: BrowserTab) -> Bool { tab.count(no_grade_warning) > 0 }

pub fn start_key(tab: BrowserTab) {
  tab.click("Answer key")
  tab.click("Watch it")
}

pub fn watch_key(tab: BrowserTab) {
  start_key(tab)
  expect test_tabs.becomes_true(30s, () => tab.is_visible(called_the_key))
}

pub fn warns_of_replacing(tab: BrowserTab) -> Bool {
  tab.is_visible("A move here will replace your paper, which is in progress.")
}

// Counting from 1, as the report card does.
pub fn choose_exam(tab: BrowserTab, number: Int) {
  tab.click("Exams")
  tab.click(css(".subjects li:nth-child({number}) > button:first-child"))
}

pub fn subject(tab: BrowserTab, number: Int) -> Text {
  tab.click("Exams")
  row = tab.texts(css(".subjects li"))[number - 1]
  tab.click("Close")
  row
}

// There has to be just one best pass on the report card.
pub fn watch_best(tab: BrowserTab) {
  tab.click("Exams")
  tab.click("Watch my best")
  expect tab.value("Tick") == "1"
  expect test_tabs.becomes_true(60s, () => tab.count(css(".verdict")) == 1)
}

// This drags the timeline over each run of waits, which is quicker than clicking through them.
pub fn play_key(tab: BrowserTab, exam: Exam) {
  for tick, move in exam.key {
    :sugar(ant) = move else continue
    if tick > 0 and exam.key[tick - 1] == :wait { tab.type("Tick", "{tick}") }
    play(tab, "{ant}")
    expect not tab.texts(css(".mark")).has("No word fits now.")
  }
}

pub fn take_back(tab: BrowserTab, ant: Int) {
  play(tab, "{ant}")
  tab.click("Take it back")
}

// A phone is any window that's under 1,000 pixels wide, and is played with a finger.
pub data Device { tab: BrowserTab, width: Int, height: Int }

// The windows in which the page has to be scrolled: two phones upright, three on their sides, and a
// short laptop.
pub fn each_size() -> (Int, Int) {
  each((320, 568), (390, 664), (568, 320), (844, 390), (932, 430), (1280, 595))
}

pub fn open_on(size: (Int, Int), address: Str, browser: Str = "tab") -> Device {
  device = Device { tab: test_tabs.open_blank_tab(browser), width: size.0, height: size.1 }
  if device.is_phone() { device.tab.add_touch_screen() }
  device.tab.resize(size.0, size.1)
  visit_slowly(device.tab, address)
  device
}

fn Device.is_phone(self) -> Bool { @width < 1000 }

// Presses whatever is at a point of the window.
pub fn Device.press_at(self, spot: (F64, F64)) {
  whole = css(if @tab.count(css("dialog")) > 0 { "dialog" } else { "html" })
  box = @tab.bounding_box(whole)
  (x, y) = (spot.0 - box.x, spot.1 - box.y)
  if @is_phone() {
    @tab.finger_down(whole, x, y)
    @tab.finger_up()
  } else {
    @tab.point_at(whole, x, y)
    @tab.pointer_down()
    @tab.pointer_up()
  }
}

// This scrolls to the target if it has to.
pub fn Device.middle_of(self, target: Str) -> (F64, F64) {
  @tab.hover(target)
  box = @tab.bounding_box(target)
  (box.x + box.width / 2.0, box.y + box.height / 2.0)
}

pub fn Device.double_press(self, target: Str, gap: Duration) {
  wait(1s)
  spot = @middle_of(target)
  @press_at(spot)
  wait(gap)
  @press_at(spot)
}

pub fn Device.is_on_screen(self, box: BoundingBox) -> Bool {
  0.0 <= box.x
    and box.x + box.width <= F64(@width)
    and 0.0 <= box.y
    and box.y + box.height <= F64(@height) + 0.5
}

pub fn Device.scroll_by(self, pixels: F64) { @tab.scroll_by(css("html"), 0.0, pixels) }
