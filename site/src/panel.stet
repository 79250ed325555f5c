// The front of the box, which has the title, the dials, Baba Yaga's button, and a count of the
// belongings.
import ./rules/belongings { Tally }
import ./sim/dials { Dials, Percent }

pub view Panel(edit dials: Dials, tally: Tally, names_arrows: Bool, is_out: Bool, on.send) {
  <footer class="panel">
    <hgroup>
      <h1>"The Hut Is Hungry"</h1>
      <p class="hint">
        <span class.covered={names_arrows}>"Tap the soil to offer it a promising spot."</span>
        if names_arrows {
          <span class="arrows">
            "Left and right arrows offer a spot. The down arrow offers it again."
          </span>
        }
      </p>
    </hgroup>
    <div class="dials">
      <Dial label="Hunger" percent={edit @dials.hunger}/>
      <Dial label="Kick" percent={edit @dials.kick}/>
      <Dial label="Rain" percent={edit @dials.rain}/>
      // A button that's really disabled would lose the focus.
      <button
        type="button"
        class="send"
        aria-disabled={is_out}
        on.click={if not is_out { on.send() }}
      >
        <span class.covered={is_out}>"Send Baba Yaga"</span>
        <span class.covered={not is_out}>"She's out"</span>
      </button>
    </div>
    <dl class="tally" aria-label="Baba Yaga's belongings">
      <Count label="indoors" count={tally.indoors}/>
      <Count label="airborne" count={tally.airborne}/>
      <Count label="in the dirt" count={tally.buried}/>
      <Count label="with worms" count={tally.with_worms}/>
      <Count label="in the mortar" count={tally.in_mortar}/>
    </dl>
  </footer>
}

view Dial(label: Str, edit percent: Percent) {
  <label>{label} <input type="range" min="0" max="100" value={edit @percent}/></label>
}

view Count(label: Str, count: Int) {
  <div><dt>{label}</dt><dd>{count}</dd></div>
}
