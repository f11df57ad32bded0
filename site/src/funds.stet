// How much of a team's budget is left.
import ../../src/teams { Funds }

pub view FundsMeter(funds: Funds) {
  <div class="funds" class.spent={funds.left == 0}>
    <p>
      <strong>"{funds.left}"</strong>
      " of {funds.budget.with_noun("examination", "examinations")} left"
    </p>
    <div class="track" aria-hidden="true">
      <div style.width="{funds.left * 100 / max(funds.budget, 1)}%"></div>
    </div>
  </div>
}
