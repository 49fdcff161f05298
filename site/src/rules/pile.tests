import ./visits { first_visits }

type Step = deal(Door) | roll(Aim) | roll_and_catch(Aim, Size) | bring_back
type Door = Int where 0 <= it < 3

test "the latest sheet to be rolled on is always on the table or held, whole" (steps: List<Step>) {
  var pile = Pile(Sitting(first_visits[0], []))

  // The model keeps every sheet that was ever dealt.
  var sheets: List<Sitting> = [Sitting(first_visits[0], [])]
  var shown = 0, last_rolled: Int? = none
  for step in steps {
    match step {
      :deal(door) => {
        pile.deal(first_visits[door])
        shown = sheets.size
        sheets.push(Sitting(first_visits[door], []))
      }
      :roll(aim) => {
        pile.add_roll(aim)
        sheets[shown].rolls.push(Roll(aim))
        last_rolled = shown
      }
      :roll_and_catch(aim, ticks) => {
        pile.add_roll(aim)
        pile.add_catch(ticks)
        sheets[shown].rolls.push(Roll { ..Roll(aim), caught_after: ticks })
        last_rolled = shown
      }
      :bring_back => {
        pile.bring_back()
        shown = last_rolled else shown
      }
    }

    expect pile.on_table == sheets[shown]
    expect pile.held == if last_rolled == shown { none } else { last_rolled.map(i => sheets[i]) }
  }
}
