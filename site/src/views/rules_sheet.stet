// How to play.
import widgets/shortcuts
import ../state/keys
import ./handout { Handout }

pub view RulesSheet(on.close) {
  <Handout title="How to play" on.close={on.close()}>
    <p>
      "Ants have carried off your answers. Get a word onto every line before the teacher collects the page."
    </p>
    <ol>
      <li>
        <b>"Ants march. "</b>
        "On each tick, every free ant takes one step along its trail, in the order of the numbers on their tails."
      </li>
      <li>
        <b>"Ants turn back. "</b>
        "If sugar or another ant is in the way, an ant steps the other way instead. If both ways are blocked, it waits."
      </li>
      <li>
        <b>"Sugar stops an ant. "</b>
        "Click an ant to pin it, in a box or anywhere else. Each lump takes a tick, and only pinned letters count."
      </li>
      <li>
        <b>"Any listed word passes, "</b>
        "whether or not it answers the question. Finish as fast as the answer key for an A+."
      </li>
      <li>
        <b>"It's only a dream. "</b>
        "Rewind as often as you like. Point at an ant, or rest a finger on it, to see where it will go in the next twelve ticks."
      </li>
      <li>
        <b>"Any lump can be taken back. "</b>
        "Choose an ant that has its sugar, and then Take it back. That tick becomes a wait, and it costs no time. Your other lumps keep their ticks, but the ants march again, so the page names any that now land elsewhere."
      </li>
      <li>
        <b>"Your papers are kept. "</b>
        "This browser saves each one as you go, and Clean sheet empties it. Exams shows which are in progress, lists your dreams, and has Watch my best for the moves that earned a grade."
      </li>
      <li>
        <b>"Watching sets your paper aside. "</b>
        "Back to my paper returns to it from the key or your best. A move of your own there makes that page your paper instead, unless it's on top of the key's sugar."
      </li>
    </ol>
    <div class="keys">
      <h3>"Keys"</h3>
      <p>"Type a letter to pin the ant that has it in a box."</p>
      <p>
        "To take a lump back, press Enter on its ant in the marching order, and then Tab and Enter."
      </p>
      <shortcuts.Sheet commands={keys.clock_commands}/>
    </div>
  </Handout>
}
