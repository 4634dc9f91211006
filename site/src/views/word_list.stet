// The listed words that this exam's ants could spell.
import ../rules/words
import ../state/desk
import ./handout { Handout }

pub view WordList(on.close) {
  var asked = ""
  live word = @asked.trim().upper_ascii()
  live lengths = Set.of(desk.puzzle.lines.map(line => line.size()).sorted())

  <Handout title="Word list" on.close={on.close()}>
    <label>
      "Look up any of the {words.listed.size.with_commas()} words"
      <input autocomplete="off" spellcheck="false" value={edit @asked}/>
    </label>
    <p role="status">
      if words.listed.has(@word) {
        "{@word} is on the list."
      } else if not @word.is_empty() {
        "{@word} isn't on the list."
      }
    </p>
    for length in @lengths {
      <h3>"Words of {length} letters, from the letters on this page"</h3>
      <p class="words">{words.made_from(desk.puzzle.letters(), length).join(" ")}</p>
    }
  </Handout>
}
