// Where all the water is at the end of the current hour.
import ../moment
import ../session
import ../words

pub view WaterAccount() {
  live account = session.outcome.account(moment.hour)
  live parts: List<(Literal, Text, Int)> = [
    ("stored", "Stored", @account.stored),
    ("moving", "In transit", @account.in_transit),
    ("gone", "Past the last gauge", @account.gone),
  ]
  live found = @parts.sum(part => part.2)

  <section class="panel account" aria-label="Water account">
    <h2>"Where the water is at {words.clock(session.shown.first_day, moment.hour + 1)}"</h2>
    <div class="split-bar" aria-hidden="true">
      for (kind, label, volume) in @parts key label {
        <i
          class={kind}
          style.width="{(F64(volume) * 100.0 / F64(max(1, @found))).round_to(2)}%"
        ></i>
      }
    </div>
    <dl>
      for (kind, label, volume) in @parts key label {
        <div><dt><i class="swatch {kind}"></i>{label}</dt><dd>{words.volume(volume)}</dd></div>
      }
    </dl>
    <p class="muted">
      "That makes {words.volume(@found)}: the {@account.at_start.with_commas()} "
      "that the week began with, and {@account.flowed_in.with_commas()} of inflow."
    </p>
  </section>
}
