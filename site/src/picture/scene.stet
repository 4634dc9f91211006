// Draws one frame of the exam page.
import browser
import ../rules/sitting { Sitting }
import ./ants { Portrait, draw_ant }
import ./colors
import ./guides
import ./layout { Layout }
import ./pose { poses }
import ./sheet
import ./strokes { Pen }

// `time` is the tick that's on show, which trails the sitting's own while the ants catch up.
// `studied` is a free ant that the player is pointing at.
pub data Scene { layout: Layout, time: F64, seconds: F64, studied: Int? }

pub fn draw(pen: Pen, sitting: Sitting, scene: Scene) {
  pen.line_cap = :round
  pen.line_join = :round
  sheet.draw_paper(pen, scene.layout)
  for index, line in sitting.exam.paper.lines {
    sheet.draw_boxes(pen, scene.layout, line, index + 1)
  }

  sheet.draw_trails(pen, scene.layout, sitting.colony())
  if scene.studied is some(ant) {
    guides.draw_spotlight(pen, scene.layout, sitting, ant)
    sheet.draw_reach(pen, scene.layout, sitting.colony(), ant)
  }

  draw_ants(pen, sitting, scene)
  if scene.studied is some(ant) { guides.draw_forecast(pen, scene.layout, sitting, ant) }
}

fn draw_ants(pen: Pen, sitting: Sitting, scene: Scene) {
  colony = sitting.colony()
  for index, pose in poses(sitting, scene.time, scene.layout) {
    ant = colony.ants[index]
    pencil = colors.pencil_for(ant, colony)
    portrait = Portrait {
      letter: ant.letter,
      number: index + 1,
      pencil,
      pose,
      seconds: scene.seconds,
    }

    draw_ant(pen, scene.layout.cell, portrait)
  }
}
