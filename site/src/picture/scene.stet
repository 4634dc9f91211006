// Draws one frame of the exam page.
import browser
import ../rules/sitting { Sitting }
import ./ants { Portrait, draw_ant }
import ./colors
import ./layout { Layout }
import ./pose { poses }
import ./sheet
import ./strokes { Pen }

// `time` is the tick that's on show, which trails the sitting's own while the ants catch up.
pub data Scene { layout: Layout, time: F64, seconds: F64 }

pub fn draw(pen: Pen, sitting: Sitting, scene: Scene) {
  pen.line_cap = :round
  pen.line_join = :round
  sheet.draw_paper(pen, scene.layout)
  for index, line in sitting.exam.paper.lines {
    sheet.draw_boxes(pen, scene.layout, line, index + 1)
  }

  sheet.draw_trails(pen, scene.layout, sitting.colony())
  draw_ants(pen, sitting, scene)
}

fn draw_ants(pen: Pen, sitting: Sitting, scene: Scene) {
  colony = sitting.colony()
  for index, pose in poses(sitting, scene.time, scene.layout) {
    ant = colony.ants[index]
    pencil = colors.pencil_for(ant, colony)
    portrait = Portrait {
      letter: ant.letter,
      number: index + 1,
      pencil,
      pose,
      seconds: scene.seconds,
    }

    draw_ant(pen, scene.layout.cell, portrait)
  }
}
