// Says what the model takes for granted, so that an analyst can judge its answers.
import ./position { safe_lead }

pub view Assumptions() {
  <footer class="panel">
    <header><h2>"How the model works"</h2></header>
    <dl>
      <Point title="Backward from the buzzer">
        "At 0:00 the winner is known. Each earlier moment is worked out from the ones after it, "
        "with both teams making their best choice every time."
      </Point>
      <Point title="A possession">
        "The defense fouls at once, or defends. The offense then shoots quickly, or runs down the "
        "clock to its last shot, when the defense gets one more chance to foul."
      </Point>
      <Point title="Holding the ball">
        "If the offense is ahead, and the game clock is no more than the shot clock, running down "
        "the clock means holding the ball to the buzzer. There's no shot, no turnover and no second "
        "chance to foul, so that team wins."
      </Point>
      <Point title="Shots">
        "A shot with only part of the time that it needs keeps that part of its percentage, "
        "fraction and all: a fifth of 29% is 5.8%. Each possession, and each offensive rebound, "
        "starts with a full shot clock."
      </Point>
      <Point title="Fouls">
        "A foul gives two free throws, or three if it's late and the shooter's team is behind. "
        "The last one may be missed on purpose. The clock stops until the rebound."
      </Point>
      <Point title="What's left out">
        "There are no timeouts, fouls to give, one-and-ones or accidental fouls, and a "
        "turnover never leads to an easy basket. A lead of {safe_lead} counts as a win."
      </Point>
      <Point title="The numbers">
        "They start as round guesses, and not as any league's data, so enter your own. Every action "
        "takes exactly its time, which is why a call can flip for a single second."
      </Point>
    </dl>
  </footer>
}

view Point(title: Str, children: view()) {
  <div><dt>{title}</dt><dd>children()</dd></div>
}
