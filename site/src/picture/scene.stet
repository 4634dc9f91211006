// Draws one frame of the exam page.
import browser
import ../rules/grade { grade }
import ../rules/hint { Hint }
import ../rules/sitting { Sitting }
import ./ants { Portrait, draw_ant }
import ./colors
import ./guides
import ./layout { Layout }
import ./pose { poses, ramp }
import ./sheet
import ./strokes { Pen }
import ./teacher

pub data Scene {
  layout: Layout,
  // The tick that's on show, which trails the sitting's own while the ants catch up.
  time: F64,
  // The wall clock, for fidgeting.
  seconds: F64,
  // A free ant that the player is pointing at.
  studied: Int?,
  hint: Hint?,
  // How far the teacher has got with marking a finished page, from 0 to 1.
  marking: F64,
}

pub fn draw(pen: Pen, sitting: Sitting, scene: Scene) {
  // A page is graded exactly when it has passed, and stamped exactly when it has been collected.
  claim (teacher.draw_grade called) == (sitting.outcome() == :passed)
  claim (teacher.draw_stamp called) == (sitting.outcome() == :collected)

  // The grade is the one that the pass's ticks are worth, unless it was copied.
  claim before teacher.draw_grade(_, written, _) {
    written == if sitting.has_key_sugar() { "?!" } else { grade(sitting.exam, sitting.tick).letter }
  }

  pen.line_cap = :round
  pen.line_join = :round
  sheet.draw_paper(pen, scene.layout)
  teacher.draw_shadow(pen, teacher_nearness(sitting, scene), scene.seconds)
  for index, line in sitting.exam.puzzle.lines {
    sheet.draw_boxes(pen, scene.layout, line, index + 1)
  }

  sheet.draw_trails(pen, scene.layout, sitting.colony())
  if scene.studied is some(ant) {
    guides.draw_spotlight(pen, scene.layout, sitting, ant)
    sheet.draw_reach(pen, scene.layout, sitting.colony(), ant)
  }

  if scene.hint is some(:sugar(ant, _, square)) {
    guides.draw_target(pen, scene.layout, square, sitting.colony().ants[ant].letter)
  }

  draw_ants(pen, sitting, scene)
  if scene.studied is some(ant) { guides.draw_forecast(pen, scene.layout, sitting, ant) }
  draw_marking(pen, sitting, scene)
}

// She comes closer with each tick, and backs off from a page that has passed.
fn teacher_nearness(sitting: Sitting, scene: Scene) -> F64 {
  retreat = if sitting.outcome() == :passed { ramp(scene.marking, 0.0, 1.0) } else { 0.0 }
  (1.0 - retreat) * scene.time / F64(sitting.exam.puzzle.deadline)
}

fn draw_marking(pen: Pen, sitting: Sitting, scene: Scene) {
  for line in sitting.exam.puzzle.lines {
    if line.mark(sitting.colony()) == :word { teacher.draw_tick(pen, scene.layout, line) }
  }

  match sitting.outcome() {
    :passed => teacher.draw_grade(pen, sitting.earned()?.letter else "?!", scene.marking)
    :collected => teacher.draw_stamp(pen, scene.layout, sitting.exam.puzzle.lines, scene.marking)
    :writing => {}
  }
}

fn draw_ants(pen: Pen, sitting: Sitting, scene: Scene) {
  colony = sitting.colony()
  for index, pose in poses(sitting, scene.time, scene.layout) {
    ant = colony.ants[index]
    pencil = colors.pencil_for(ant, colony)
    portrait = Portrait {
      letter: ant.letter,
      number: index + 1,
      pencil,
      pose,
      seconds: scene.seconds,
    }

    draw_ant(pen, scene.layout.cell, portrait)
  }
}
