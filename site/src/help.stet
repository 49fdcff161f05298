import widgets/shortcuts
import ./keys
import ./rules/reading { rolls_in_a_day }
import ./rules/sheet { threshold }

pub view Help() {
  <div class="help">
    <p>
      <b>"Singe the red symbols, and spare the blue. "</b>
      "A symbol is singed when its heat passes {threshold}°. Heat adds up from roll to roll, and never fades."
    </p>
    <p>
      <b>"Slow is hot. "</b>
      "The dots show where the ball's bright focus will go. Aim so that they crowd together on a symbol, at the end of a swing. A symbol glows if the crystal sees it singed, but for most callers it sees only the start of a roll."
    </p>
    <p>
      <b>"Catch the ball "</b>
      "with “Catch” or the key C, and the roll ends there and then. What has burned stays. The roll still counts toward your {rolls_in_a_day} and toward par, but catching costs no seal. The crystal shows what a roll will do if it's left alone."
    </p>
    <p>
      <b>"Shadows put the focus out, "</b>
      "whether they fall on it or on the middle of the ball. The sun moves after each of your {rolls_in_a_day} rolls, and a dashed outline shows where a shadow will go next."
    </p>
    <p>
      <b>"Singe all that a caller asks for, "</b>
      "and you earn a seal. You then earn another if you spared the rest, and another if you took no more rolls than par."
    </p>
    <p>
      <b>"Each caller comes back "</b>
      "once their first visit has a seal, and then asks for symbols in an order, as you can with “In this order”. Square tags show the order, and the solid one is due. The round badges only number the fortune's lines."
    </p>
    <p>
      <b>"Keep to the order. "</b>
      "If you singe a red symbol before one that's asked for earlier, even in the same roll, it's out of turn. That roll plays out unless you catch it, and either way the reading ends with no seals. Warming it early is fine, and blue symbols never break the order. The crystal crosses out a slip that it can see, but won't stop you rolling."
    </p>
    <shortcuts.Sheet commands={keys.commands}/>
  </div>
}
