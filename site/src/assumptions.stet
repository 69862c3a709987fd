// Says what the model takes for granted, so that an analyst can judge its answers.
import ./position { safe_lead }

pub view Assumptions() {
  <footer class="panel">
    <header><h2>"How the model works"</h2></header>
    <dl>
      <Point title="Backward from the buzzer">
        "At 0:00 the winner is known. Each earlier moment is worked out from the ones after it, "
        "with both teams making their best choice every time."
      </Point>
      <Point title="A possession">
        "The defense fouls at once, or defends. The offense then shoots quickly, or runs down the "
        "clock to its last shot, when the defense gets one more chance to foul."
      </Point>
      <Point title="The shot clock">
        "It's full when the ball changes hands, and any offensive rebound sets it to the reset. "
        "Running down the clock leaves just a shot's time on the lower clock. A foul needs at "
        "least its own time on the shot clock."
      </Point>
      <Point title="Holding the ball">
        "If the offense is ahead, and the game clock is no more than what's left on the shot clock, "
        "running down the clock means holding the ball to the buzzer. There's no shot, no turnover "
        "and no second chance to foul, so that team wins."
      </Point>
      <Point title="Shots">
        "A shot with only part of the time that it needs keeps that part of its percentage, "
        "fraction and all: a fifth of 29% is 5.8%. Either clock can hurry it, and if the game goes "
        "on, a miss is rebounded as usual."
      </Point>
      <Point title="Fouls">
        "With none to give, a foul gives two free throws, or three if it's late and the shooter's "
        "team is behind. The last one may be missed on purpose. The clock stops until the rebound."
      </Point>
      <Point title="Fouls to give">
        "While the defense has one, any foul uses one up. A late one still gives three shots. After "
        "a clean one the offense keeps the ball, with what's left on the shot clock or the reset, "
        "whichever is more."
      </Point>
      <Point title="What's left out">
        "There are no timeouts, one-and-ones or accidental fouls, and a turnover never leads to an "
        "easy basket. A lead of {safe_lead} counts as a win."
      </Point>
      <Point title="The numbers">
        "They start as round guesses, and not as any league's data, so enter your own. Every action "
        "takes exactly its time, which is why a call can flip for a single second."
      </Point>
    </dl>
  </footer>
}

view Point(title: Str, children: view()) {
  <div><dt>{title}</dt><dd>children()</dd></div>
}
