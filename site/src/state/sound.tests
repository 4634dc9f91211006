import test_tabs { open_tab, wait }
import ../player { open_slowly }

shared type FakeSpeaker { heard: List<List<F64>> = [] }

FakeSpeaker is Speaker {
  fn ring(edit self, pitches: [F64], _gap: F64, _length: F64) { @heard.push(pitches.list()) }
}

with test_tabs, Speaker = FakeSpeaker {}

test "with the sound off a pass plays no note, and with it on again it does" {
  tab = open_tab("/")
  tab.click("Turn the sound off")
  player.play(tab, ". . . 0 . 1 . 2")
  expect tab.is_visible("Next exam") and Speaker.heard == []
  tab.click("Turn the sound on")
  tab.click("Rewind")
  player.play(tab, "2")
  expect Speaker.heard == [[523.0, 659.0, 784.0, 1047.0, 1319.0]]
}

test "ticks, sugar and the teacher are heard unless the sound is off, by hand or by the clock" {
  is_off = each(true, false)
  tab = open_slowly("/")
  if is_off { tab.click("Turn the sound off") }
  player.play(tab, ". . 0")
  tab.click("Rewind")
  tab.click("Run the clock")
  wait(30s)
  expect tab.is_visible("Pencils down. Hand it over.")

  // A tick is one note, a lump is two and the teacher is three.
  notes = Speaker.heard.map(pitches => pitches.size)
  expect notes == if is_off { [] } else { [1, 1, 2, 2] + List.filled(20, 1) + [3] }
}

test "a paper opens silently, even if it's passed" {
  tab = open_tab("/?exam=1")
  player.play(tab, ". . . 0 . 1 . 2")
  tab.reload()
  tab.click("Next exam")
  tab.back()
  wait(1s)
  expect tab.is_visible("Next exam") and Speaker.heard.size == 8
}
