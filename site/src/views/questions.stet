// The question page, which shows what each line says so far.
import icons { Icon }
import ../rules/line { Line, blank }
import ../rules/outlook
import ../state/desk
import ../state/timetable

pub view Questions() {
  <section class="questions light">
    <header><h2>{desk.puzzle.title}</h2><small>{timetable.heading}</small></header>
    <p class="advice" class.makes-way={desk.papers.set_aside is not none}>{desk.puzzle.advice}</p>
    <ol>
      for i, line in desk.puzzle.lines key i { <Question line={line}/> }
    </ol>
  </section>
}

view Question(line: Line) {
  live letters = line.letters(desk.colony)
  live shortlist = outlook.shortlist(desk.puzzle, line)
  live is_spoiled = outlook.is_spoiled(line, desk.colony, @shortlist)

  <li>
    <p>{line.question}</p>
    <div class="answer">
      <span class="letters">
        for i, letter in @letters key i {
          <span class.blank={letter == blank}>"{Char(letter)}"</span>
        }
      </span>
      match line.mark(desk.colony) {
        :word => <span class="mark"><Icon name={icons.check}/>{praise(line, @letters)}</span>
        :not_a_word => <span class="mark"><Icon name={icons.x}/>"Not on my list."</span>
        :unfinished if @is_spoiled => <span class="mark">
          <Icon name={icons.x}/>"No word fits now."
        </span>
        :unfinished => ""
      }
    </div>
  </li>
}

fn praise(line: Line, letters: [u8]) -> Str {
  if letters == line.answer.bytes { "Correct." } else { "Well, it's a word." }
}
