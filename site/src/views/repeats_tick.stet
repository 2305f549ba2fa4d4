// The tick that Read and Look back share, and what it last did.
import ../session

pub view RepeatsTick() {
  live passed = session.place.passed_over

  <div class="row repeats">
    <label>
      <input
        type="checkbox"
        checked={session.skips_repeats}
        on.change={session.skip_repeats(checked)}
      />
      "Skip repeats"
    </label>
    <p class="passed" role="status">
      if @passed > 0 { "Passed over {@passed.with_noun("repeat", "repeats")}." }
    </p>
  </div>
}
