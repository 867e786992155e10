// Says that what was typed in a box was refused.

// The click that leaves the box may still be under way, and would miss if the form moved. So at
// first this lies over what's below it.
pub view Refusal(kept: Str, advice: Str) {
  var is_new = true

  task settle {
    await sleep(500ms)
    @is_new = false
  }

  <div class="refusal screen-only" class.floating={@is_new}>
    <small role="alert">"Kept at {kept}. {advice}"</small>
  </div>
}
