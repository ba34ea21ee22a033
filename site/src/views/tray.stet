// The nine paper patterns, each with a count of the waiting customers who want it.
import ../art/paths { unit }
import ../game
import ../rules/patterns { Pattern, cuttable }
import ../words { pence }

// A pattern that isn't available is dimmed, and a press on it is heard as `refuse`.
pub view Tray(available: [Pattern], chosen: Pattern?, on.choose: Pattern, on.refuse: Pattern) {
  live waiting = game.shop.waiting()

  <div class="tray" role="group" aria-label="Patterns">
    for pattern in cuttable {
      wanted = @waiting.count(customer => customer.wants == pattern)
      (width, height) = (pattern.shape().width * unit, pattern.shape().height * unit)
      <button
        class="plain"
        aria-label="{pattern.label} pattern"
        aria-pressed={chosen == pattern}
        data-tip="{pattern.square_count()} squares, and {pence(pattern.price)} at full price"
        aria-disabled={not available.has(pattern)}
        on.click={if available.has(pattern) { on.choose(pattern) } else { on.refuse(pattern) }}
      >
        <svg
          viewBox="0 0 {width} {height}"
          style.height="{7 + height * 3 / 10}px"
          aria-hidden="true"
        >
          <path d={paths.filled(pattern.shape().points())}/>
        </svg>
        <span>{pattern.label}</span>
        if wanted > 0 { <b class="wanted">"{wanted}"</b> }
      </button>
    }
  </div>
}
