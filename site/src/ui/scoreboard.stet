import ../game

pub view Scoreboard() {
  <dl class="scoreboard">
    <Count label="Beat" amount={game.score.beat}/>
    <Count label="Waiting" amount={game.score.waiting}/>
    <Count label="In the air" amount={game.score.flying}/>
    <Count label="Delivered" amount={game.score.delivered}/>
  </dl>
}

view Count(label: Str, amount: Int) {
  <div><dt>{label}</dt><dd>{amount.with_commas()}</dd></div>
}
