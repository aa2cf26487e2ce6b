// A step of the reader's that someone else has released or called off.
import calls
import ../../src/losses { LossCard }

pub view Loss(loss: LossCard) {
  live decision = calls.deciding_on(loss)
  fate = if loss.cause is :released { "released" } else { "called off" }

  <div class="card loss" role="group" aria-label="No longer yours: {loss.step_title}">
    <div>
      <h2>"This step is no longer yours"</h2>
      <p>"“{loss.step_title}”, of {loss.need_title}, was {fate}."</p>
    </div>
    <button
      aria-label="Got it: {loss.step_title}, of {loss.need_title}"
      on.click={await Server.losses.acknowledge(@decision.seen)}
    >
      "Got it"
    </button>
  </div>
}
