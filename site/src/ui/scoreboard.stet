import ../game

pub view Scoreboard() {
  score = game.score

  <dl class="scoreboard">
    <Count label="Beat" amount={score.beat.with_commas()}/>
    <Count label="Waiting" amount={score.waiting.with_commas()}/>
    <Count label="In the air" amount={score.flying.with_commas()}/>
    <Count label="Per beat" amount={score.rate.to_fixed(1)}/>
    <Count label="Delivered" amount={score.delivered.with_commas()}/>
  </dl>
}

view Count(label: Str, amount: Str) {
  <div><dt>{label}</dt><dd>{amount}</dd></div>
}
